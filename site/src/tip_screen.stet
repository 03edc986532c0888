// One tip, with its verdict and its reports.
import locale
import ../../src/tips { TipPage }
import ./layout { Shell }
import ./report_form { ReportForm }
import ./report_list { ReportList }
import ./tip_parts { SaveButton, Tags }
import ./verdict_card { VerdictCard }

view TipScreen(id: Text) at "/tips/{id}" in Shell {
  live tip = await Server.tips.get(id)

  <title>{@tip.wording.title}</title>
  <Heading tip={@tip}/>
  <VerdictCard tip={@tip}/>
  <div class="with-aside">
    <ReportList tip={@tip}/>
    <aside><ReportForm tip_id={id} revision={@tip.revision}/></aside>
  </div>
}

view Heading(tip: TipPage) {
  <header class="heading">
    <div class="stack">
      <Tags wording={tip.wording}/>
      <h1>{tip.wording.title}</h1>
      if not tip.wording.details.is_blank() { <p class="details">{tip.wording.details}</p> }
      <small class="muted">"Posted by {tip.author} on {locale.moment_date(tip.posted_at)}"</small>
    </div>
    <div class="row">
      if tip.actions.has(:reword) {
        <a class="button ghost" href="/tips/{tip.id}/edit">"Edit"</a>
      }
      <SaveButton
        tip_id={tip.id}
        title={tip.wording.title}
        is_saved={tip.is_saved}
        has_label={true}
      />
    </div>
  </header>
}
