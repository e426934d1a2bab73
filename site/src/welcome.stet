// What a visitor sees, and the house rules that the front page repeats.
import ../../share/waiting
import ./sign_in { SignInForm }

pub view Welcome() {
  <div class="welcome">
    <hgroup>
      <p class="kicker">"Members only"</p>
      <h1>"Is it yours? Would you like it to be?"</h1>
      <p>
        "Each season the steward clears the cupboard of jackets, flasks and sunglasses. Owners come first, and the rest goes in the draw."
      </p>
    </hgroup>
    <SignInForm/>
    <aside><HouseRules/></aside>
  </div>
}

pub view HouseRules() {
  <section>
    <h2>"How it works"</h2>
    <p>
      <b>"“I'd like it” "</b>
      "puts your name in the hat for that item. Enter for as many as you please."
    </p>
    <p>
      <b>"“That's mine” "</b>
      "takes the item out of the draw until the steward has compared your description with a detail that she's kept back. Only you and she see your claim."
    </p>
    <p>
      <b>"Notice "</b>
      "of each item is mailed to the whole club, and it can't be drawn until {waiting.days_to_answer} days after that. You can enter or claim while it waits. If its title or kind is corrected, it needs a new notice."
    </p>
    <p>
      <b>"The draw "</b>
      "takes the most wanted item first. Each goes at random to an entrant who has won nothing this season, or to any of its entrants if they've all won. Results are final."
    </p>
  </section>
}
