// The steward's forms for listing an item, and for correcting or removing one.
import calls
import editing { Draft }
import time
import widgets/dialog
import widgets/toasts
import ../../share/waiting
import ../../src/items { Listing }
import ../../src/state { Kind }
import ./kinds
import ./layout { Field }

pub view NewListingForm(today: time.Date) {
  var draft = Draft<Listing>.blank().preset(blank => blank.found_on.set(today))

  <form
    class="card"
    edits={edit @draft}
    key={1}
    data-never-store=""
    on.submit={
      number = await Server.items.add(form)
      form.reset()
      toasts.show("Listed as No. {number}. Write that on its tag.", kind: :success)
      Window.focus("listing-title")
    }
  >
    <ListingFields listing={edit @draft}/>
    <footer><button class="primary">"List it"</button></footer>
  </form>
}

pub view ListingEditor(number: Int, listing: Listing, is_waiting: Bool) {
  var draft = Draft.of(listing)
  live decision = calls.deciding_on(listing)

  fn remove() {
    question: Text = "Take “{listing.title}” off the chart?"
    warning = if is_waiting { "Its owner hasn't had full notice. " } else { "" }
    detail: Text = "{warning}Nobody will be able to claim it or win it. This can't be undone."
    if await dialog.confirm(question, detail: detail, accept: "Take it off", is_destructive: true) {
      await Server.items.remove(number, @decision.seen)
    }
  }

  <form
    class="card"
    edits={edit @draft}
    key={number}
    data-never-store=""
    on.submit={
      await Server.items.update(number, form) catch e {
        if e.code != "ends_notice" { fail e }
        if not await agrees_to_end_notice() { return }
        await Server.items.update(number, form, may_end_notice: true)
      }

      toasts.show("The listing has been saved.", kind: :success)
    }
  >
    <ListingFields listing={edit @draft}/>
    <footer>
      <button type="button" class="ghost" on.click={await remove()}>"Take off the chart"</button>
      <button class="primary">"Save"</button>
    </footer>
  </form>
}

fn agrees_to_end_notice() -> Bool {
  detail: Text = "Its owner may not have known it by the old title or kind. It will need a new notice, and then {waiting.days_to_answer} days, even if you change it back. Its entries and claims stay."
  await dialog.confirm(
    "End this item's notice?",
    detail: detail,
    accept: "Save and end it",
    decline: "Don't save",
    is_destructive: true,
  )
}

view ListingFields(edit listing: Draft<Listing>) {
  <div class="pairs">
    <Field
      label="What it is"
      id="listing-title"
      value={edit @listing.title}
      required
      autocomplete="off"
    />
    <div>
      <label>
        "Kind"
        <select value={edit @listing.kind} required>
          for kind in Kind.all { <option value={kind.name}>{kinds.label(kind)}</option> }
        </select>
      </label>
    </div>
    <Field label="Where it was found" value={edit @listing.place} required/>
    <Field label="When it was found" type="date" value={edit @listing.found_on} required/>
  </div>
  <div>
    <label>
      "Hidden detail" <textarea value={edit @listing.detail} rows="2" required></textarea>
    </label>
    <small class="muted">"Something that only its owner would know. Members never see this."</small>
  </div>
}
