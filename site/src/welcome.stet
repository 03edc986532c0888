// What a visitor sees in place of any screen.
import icons { Icon }
import ./sign_in { SignInForm }

pub view Welcome() {
  <main class="welcome">
    <div class="dark pitch">
      <p class="name"><Icon name={icons.plane_takeoff}/>"Does This Tip Still Work?"</p>
      <h2>"Tips collect praise for years after they stop being true."</h2>
      <p class="muted">
        "Here, frequent flyers report what happened and when they flew. We find the day that each upgrade trick or lounge loophole stopped working, and warn you if it's one that you saved."
      </p>
      <Illustration/>
    </div>
    <div class="door"><SignInForm/></div>
  </main>
}

// Each dot is its distance along the line, and its height above or below it.
const successes = [
  (14, 1), (36, 1), (44, 2), (78, 1), (104, 1), (112, 2), (120, 3), (156, 1), (188, 1), (196, 2),
  (232, 1),
]

const failures = [(270, 1), (298, 1), (306, 2), (338, 1), (346, 2), (354, 3), (386, 1)]

view Illustration() {
  <svg
    class="illustration"
    viewBox="0 0 400 150"
    role="img"
    aria-label="A timeline on which successes give way to failures"
  >
    <rect x="270" y="22" width="130" height="122"/>
    <line x1="0" x2="400" y1="83" y2="83"/>
    <line class="turn" x1="270" x2="270" y1="2" y2="144"/>
    <text x="262" y="13">"STOPPED WORKING"</text>
    for (x, lane) in successes key x {
      <circle class="worked" cx={x} cy={83 - lane * 15} r="5.5"/>
    }
    for (x, lane) in failures key x {
      <circle class="failed" cx={x} cy={83 + lane * 15} r="5.5"/>
    }
  </svg>
}
