// A member's two answers to an item: "I'd like it" and "That's mine".
import icons { Icon }
import widgets/dialog
import widgets/toasts
import ../../src/chart { Line }
import ../../src/claims
import ../../src/entries

// The screen draws the ClaimDialog, so that it can stay open if the item's line goes.
pub view AnswerButtons(line: Line, on.claiming) {
  <div class="buttons">
    if line.has_entered {
      <button
        class="small outlined entered"
        aria-label="Withdraw your entry for {line.title}"
        data-tip="Withdraw your entry"
        on.click={await Server.entries.withdraw(line.number)}
      >
        if line.dots.any(dot => dot.is_me) {
          <Icon name={icons.check}/>"Entered"
        } else {
          "Not counted"
        }
      </button>
    } else if line.may_enter {
      <button
        class="small outlined"
        aria-label="I'd like it: {line.title}"
        on.click={await Server.entries.enter(line.number)}
      >
        "I'd like it"
      </button>
    }
    if line.may_claim {
      <button class="small ghost" aria-label="That's mine: {line.title}" on.click={on.claiming()}>
        "That's mine"
      </button>
    } else if line.own_claim is some(:open) {
      <span class="aside-note">"You've claimed it"</span>
    } else if line.own_claim is some(:rejected) {
      <span class="aside-note">"Claim rejected"</span>
    } else if line.own_claim is some(:withdrawn) {
      <span class="aside-note">"Claim withdrawn"</span>
    }
  </div>
}

pub view ClaimDialog(line: Line, on.close) {
  <dialog.Dialog aria-label="Claim {line.title}" on.close={on.close()}>
    <form
      key={line.number}
      data-never-store=""
      on.submit={
        await Server.claims.make(line.number, form)
        toasts.show(
          "Your claim is with the steward. The item is out of the draw until she decides."
        )
        await on.close()
      }
    >
      <hgroup>
        <p class="kicker">"That's mine"</p>
        <h2>{line.title}</h2>
      </hgroup>
      <p>
        "The steward has kept back one detail of it. Tell her something that only its owner would know, such as a mark, a repair or what's inside."
      </p>
      <div>
        <label>
          "Your description" <textarea name="description" rows="4" required autofocus></textarea>
        </label>
      </div>
      <small class="muted">
        "Only you and the steward will see your claim. You can only claim this item once, even if you withdraw, so say all that you remember."
      </small>
      <footer>
        <button type="button" on.click={on.close()}>"Cancel"</button>
        <button class="primary">"Send my claim"</button>
      </footer>
    </form>
  </dialog.Dialog>
}
