// The front page.
import icons { Icon }
import ../../src/tips
import ./layout { Shell }
import ./tip_parts { Tags }

view Board() at "/" in Shell {
  live listed = await Server.tips.list()

  <header>
    <h1>"Tips"</h1>
    <a class="button primary" href="/post"><Icon name={icons.plus}/>"Post a tip"</a>
  </header>
  <ul class="list">
    for tip in @listed {
      <li>
        <div>
          <a class="tip-title" href="/tips/{tip.id}">{tip.wording.title}</a>
          <Tags wording={tip.wording}/>
        </div>
      </li>
    }
  </ul>
}
