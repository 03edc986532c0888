// One tip, with its verdict and its reports.
import locale
import ../../src/tips { TipPage }
import ./layout { Shell }
import ./report_form { ReportForm }
import ./report_list { ReportList }
import ./tip_actions { TipActions }
import ./tip_parts { Tags }
import ./verdict_card { VerdictCard }

view TipScreen(id: Text) at "/tips/{id}" in Shell {
  live tip = await Server.tips.get(id)

  <title>{@tip.wording.title}</title>
  if @tip.takedown is some(ruling) {
    <p class="alert warning">"Taken down by {ruling.by}: {ruling.reason}"</p>
  }
  if @tip.covered is some(ruling) {
    <p class="alert warning">"Also taken down by its author, {ruling.by}: {ruling.reason}"</p>
  }
  <Heading tip={@tip}/>
  <VerdictCard tip={@tip}/>
  <div class="with-aside">
    <ReportList tip={@tip}/>
    if @tip.actions.has(:use) {
      <aside><ReportForm tip_id={id} revision={@tip.revision}/></aside>
    }
  </div>
}

view Heading(tip: TipPage) {
  <header class="heading">
    <div class="stack">
      <Tags wording={tip.wording}/>
      <h1>{tip.wording.title}</h1>
      if not tip.wording.details.is_blank() { <p class="details">{tip.wording.details}</p> }
      <small class="muted">"Posted by {tip.author} on {locale.moment_date(tip.posted_at)}"</small>
    </div>
    <TipActions tip={tip}/>
  </header>
}
