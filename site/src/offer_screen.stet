// The public form. It shows families only what they have typed, so it can't suggest a name.
import icons { Icon }
import json { Json }
import storage
import ../../share/typed_names
import ../../src/families { NewOffer, Notice }
import ./layout { Field, Layout }

data Receipt { code: Text, occasion: Text }
Receipt is Json

// The server never tells a visitor a code again, so their tab keeps it. The newest is first.
live receipts = storage.slot("receipts", List<Receipt>(), area: :tab)

view OfferScreen() at "/" in Layout {
  live notice = await Server.families.notice()

  <title>"Offer a photo for the yearbook"</title>
  <main class="public">
    <Invitation notice={@notice}/>
    <div class="stack">
      for receipt in @receipts.value key receipt.code {
        <ReceiptCard receipt={receipt} directions={@notice.how_to_hand_in}/>
      }
      if not @receipts.value.is_empty() { <ClearReceipts count={@receipts.value.size}/> }
      if @notice.is_open {
        <OfferForm is_first={@receipts.value.is_empty()}/>
      } else {
        <div class="card stack">
          <h2>"We've stopped taking photos"</h2>
          <p>
            "Thank you to every family who sent one. Ask the yearbook adviser if you have another."
          </p>
        </div>
      }
    </div>
  </main>
}

view Invitation(notice: Notice) {
  <div class="invitation">
    <p class="eyebrow">
      if notice.name.is_blank() { "The school yearbook" } else { "{notice.name} yearbook" }
    </p>
    <h1>"Everyone belongs in the book."</h1>
    <p class="lead">
      "Some students only turn up in their portrait. A snapshot on your phone or your fridge could change that."
    </p>
    <div class="prints" aria-hidden="true">
      <span><Icon name={icons.drama}/></span>
      <span><Icon name={icons.bus}/></span>
      <span class="wanted">"Your photo"</span>
    </div>
    <ol class="steps">
      <li>
        <b>"Tell us about the photo."</b> " There's nothing to upload, and no account to make."
      </li>
      <li>
        <b>"Hand in the picture with the code that we give you."</b> " {notice.how_to_hand_in}"
      </li>
      <li><b>"We find it a page,"</b> " starting with students who aren't in the book yet."</li>
    </ol>
    <a class="staff-link" href="/review">"Yearbook staff"</a>
  </div>
}

view OfferForm(is_first: Bool) {
  var typed = ""
  live names = typed_names.split(@typed)

  fn send(offer: NewOffer) {
    code = await Server.families.offer_photo(offer)
    @receipts.change(all => all.insert(0, Receipt { code, occasion: offer.occasion }))
  }

  // With autocomplete off, a shared computer doesn't offer the names that the last family typed.
  <form
    class="card"
    autocomplete="off"
    key={1}
    on.submit={
      await send(form)
      form.reset()
      @typed = ""
    }
  >
    <h2>
      if is_first { "Offer a photo" } else { "Offer another photo" }
    </h2>
    <Field
      label="What was the occasion?"
      name="occasion"
      placeholder="Such as the fall play, backstage"
    />
    <div>
      <label>
        "Who is in it?"
        <textarea name="names" rows="3" spellcheck="false" on.input={@typed = value}></textarea>
      </label>
      <small class="muted">
        "Put a comma or a new line between names. Nicknames and guesses at spelling are fine."
      </small>
      <ul class="chips" aria-label="The names that you've typed">
        for i, name in @names key i {
          if typed_names.is_too_long(name) {
            <li class="chip too-long">
              "{name} " <b>"(over {typed_names.max_name_length} characters)"</b>
            </li>
          } else {
            <li class="chip">{name}</li>
          }
        }
      </ul>
    </div>
    <div class="pair">
      <Field label="Your name" name="sender"/>
      <Field label="Email or phone (optional)" name="contact"/>
    </div>
    <button class="primary">"Offer this photo"</button>
    <small class="muted">
      <Icon name={icons.lock}/>" Only the yearbook staff can read what you send."
    </small>
  </form>
}

view ReceiptCard(receipt: Receipt, directions: Str) {
  <div class="card receipt" role="status" tabindex="-1" autofocus>
    <div>
      <h2>"Thank you!"</h2>
      <p>"Hand in “{receipt.occasion}” with this code."</p>
      <p class="muted">{directions}</p>
    </div>
    <strong class="receipt-code">{receipt.code}</strong>
  </div>
}

view ClearReceipts(count: Int) {
  <div class="row">
    <button class="small" on.click={@receipts.set([])}>
      if count == 1 { "Clear this code" } else { "Clear these codes" }
    </button>
    <small class="muted">"Codes stay here until you clear them or close this tab."</small>
  </div>
}
