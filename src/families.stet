// All that someone can do without signing in. Nothing here can look inside an offer or the roster.
import calls
import server/backend { After, Request, Tx, User }
import server/private_rows { Private }
import server/rate
import ../share/typed_names
import ./rows { Contact, Directions, Occasion, Offer, PersonName, School, SchoolName }
import ./state { Offers, State, yearbook_staff }

pub data Notice { name: SchoolName, how_to_hand_in: Directions, is_open: Bool }

pub fn Notice.new(school: School) -> Notice {
  Notice { name: school.name, how_to_hand_in: school.how_to_hand_in, is_open: school.is_open }
}

export query notice(db: State) -> Notice by anyone { Notice(db.school) }

pub type TypedNames = Text
  where typed_names.are_acceptable(it),
    "Type from 1 to 40 names, with a comma or a new line after each."

pub data NewOffer { occasion: Occasion, names: TypedNames, sender: PersonName, contact: Contact }

// This is generous, since the families at an open evening all share the school's address.
const offers_per_address = rate.Rate { name: "offers", n: 100, per: 1h }

// Returns the code for the family to write on the picture.
export mutation offer_photo(
  _user: User?,
  request: Request,
  offer: NewOffer,
) -> After<NewOffer, Text> by anyone {
  if not rate.spend(offers_per_address, "{request.source()}", 1) {
    fail calls.forbidden(
      "A lot of photos have come from your network. Please try again in an hour."
    )
  }

  After(offer)
}

NewOffer is backend.Change {
  fn save(self, _user: User?, edit db: State, edit tx: Tx) -> Text {
    check_taking_offers(db)
    offer = Offer {
      occasion: @occasion,
      names: typed_names.split(@names),
      sender: @sender,
      contact: @contact,
      sent_at: tx.now,
    }

    add_offer(edit db.offers, offer)
  }
}

// The limit keeps a flood of junk from using up the codes, or swamping the desk.
fn check_taking_offers(db: State, max_offers: Int = 3_000) {
  if not db.school.is_open {
    fail calls.forbidden("The yearbook has stopped taking photos, so this one wasn't sent.")
  }

  if db.offers.size() >= max_offers {
    fail calls.forbidden("The yearbook has more offers than it can hold. Please tell its adviser.")
  }
}

// Saves an offer under a code that no other has, and returns that.
pub fn add_offer(edit offers: Offers, take offer: Offer) -> Text {
  var code = random_code()
  while offers.has(code) { code = random_code() }
  offers.insert(code, Private(yearbook_staff, offer))
  code
}

// A code such as "KT-482". A running number would tell families how many offers there are. The
// letters leave out vowels and those that look like digits.
fn random_code() -> Text {
  letters = "CDFHJKMNPRTVWX"
  first = Char(letters[Random.below(letters.size)])
  second = Char(letters[Random.below(letters.size)])
  "{first}{second}-{100 + Random.below(900)}"
}
