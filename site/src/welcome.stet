// What a visitor sees: how the board works, beside the form for signing in.
import icons { Icon }
import ../../share/fading { Vote }
import ./sign_in { SignInForm }

pub view Welcome() {
  <main class="welcome">
    <div class="stack">
      <p class="name"><Icon name={icons.flame}/>"Votes That Fade"</p>
      <h1>"Tell us what you still want."</h1>
      <p class="pitch">
        "Post the features that you need, and back other people's. A vote starts at six points, and loses one every thirty days until you renew it."
      </p>
      <Staircase/>
    </div>
    <SignInForm/>
  </main>
}

view Staircase() {
  <ol class="staircase" aria-hidden="true">
    for periods in 0..=fading.full_strength {
      age = fading.period * periods
      points = Vote.held(Moment.epoch()).points(Moment.epoch() + age)
      <li>
        <strong>{points}</strong>
        <span style.height="{points * 22 + 3}px" style.opacity={0.22 + 0.13 * F64(points)}></span>
        <small>"Day {age / fading.day}"</small>
      </li>
    }
  </ol>
}
