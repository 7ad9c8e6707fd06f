// What a visitor sees before they sign in.
import ./sign_in { SignInForm }

// Nine guests at three tables, with each guest shown in the color of the table that they began at.
const evening: List<(Text, List<Int>)> = [
  ("Starter", [1, 1, 1, 2, 2, 2, 3, 3, 3]),
  ("Main", [1, 2, 3, 2, 3, 1, 3, 1, 2]),
  ("Dessert", [3, 2, 1, 1, 3, 2, 2, 1, 3]),
]

pub view Welcome() {
  <main class="welcome">
    <div class="stack">
      <p class="motto">"New neighbors, " <em>"every course"</em></p>
      <p class="muted">
        "Plan your club's seating together, so nobody has the same conversation twice."
      </p>
      <div class="evening" aria-hidden="true">
        for (name, colors) in evening key name {
          <figure><Room colors={colors}/><figcaption>{name}</figcaption></figure>
        }
      </div>
    </div>
    <SignInForm/>
  </main>
}

view Room(colors: [Int]) {
  <svg viewBox="-62 -60 124 112">
    for at in 0..3 {
      <g transform="rotate({at * 120}) translate(0 -38) rotate(60)">
        <circle class="cloth" r="13"/>
        for place in 0..3 {
          <circle
            class="from-{colors[at * 3 + place]}"
            r="6"
            cy="-21"
            transform="rotate({place * 120})"
          />
        }
      </g>
    }
  </svg>
}
