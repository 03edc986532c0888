// Writing a tip, and rewording it.
import editing { Draft }
import router
import ../../share/topics { Topic }
import ../../src/rows { Wording }
import ../../src/tips
import ./layout { Field, Shell }

view PostTip() at "/post" in Shell {
  var draft = Draft<Wording>.blank()

  <title>"Post a tip"</title>
  <hgroup>
    <h1>"Post a tip"</h1>
    <p>"Say exactly what to do, so that others can try it and report back."</p>
  </hgroup>
  <form
    class="card slim"
    edits={edit @draft}
    key={1}
    on.submit={
      id = await Server.tips.post(form)
      router.replace("/tips/{id}")
    }
  >
    <WordingFields wording={edit @draft}/>
    <footer>
      <button class="primary">"Post it"</button>
      <button type="button" on.click={router.push("/")}>"Cancel"</button>
    </footer>
  </form>
}

view EditTip(id: Text) at "/tips/{id}/edit" in Shell {
  live tip = await Server.tips.get(id)
  var draft = Draft.of(@tip.wording)

  <title>"Edit your tip"</title>
  <hgroup>
    <h1>"Edit your tip"</h1>
    <p>"A tip can be changed by its author, until someone else reports on it."</p>
  </hgroup>
  <form
    class="card slim"
    edits={edit @draft}
    key={id}
    on.submit={
      await Server.tips.reword(id, form)
      router.return_to("/tips/{id}")
    }
  >
    <WordingFields wording={edit @draft}/>
    <footer>
      <button class="primary">"Save"</button>
      <button type="button" on.click={router.return_to("/tips/{id}")}>"Cancel"</button>
    </footer>
  </form>
}

view WordingFields(edit wording: Draft<Wording>) {
  <Field
    label="The tip"
    value={edit @wording.title}
    placeholder="One line that says what to do"
    required
    autofocus
  />
  <div>
    <label>
      "How it's done"
      <textarea
        value={edit @wording.details}
        rows="5"
        placeholder="Who to ask, when, and with which ticket or card"
      ></textarea>
    </label>
  </div>
  <div class="columns field-row">
    <div>
      <label>
        "Topic"
        <select value={edit @wording.topic} required>
          <option value="">"Choose…"</option>
          for topic in Topic.all { <option value={topic.name}>{topic.label}</option> }
        </select>
      </label>
    </div>
    <Field label="Airline" value={edit @wording.airline} placeholder="Any"/>
    <Field label="Airport" value={edit @wording.airport} placeholder="Any, or a code such as LHR"/>
  </div>
}
