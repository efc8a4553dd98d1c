// All that someone can do without signing in. Nothing here can look inside an offer or the roster.
import calls
import server/backend { After, Request, Tx, User }
import server/private_rows { Private }
import server/rate
import server/saved_state
import ../share/typed_names
import ./rows { Contact, Directions, Occasion, Offer, PersonName, School, SchoolName }
import ./state { Offers, State, yearbook_staff }

pub data Notice { name: SchoolName, how_to_hand_in: Directions, is_open: Bool }

pub fn Notice.new(school: School) -> Notice {
  Notice { name: school.name, how_to_hand_in: school.how_to_hand_in, is_open: school.is_open }
}

export query notice(db: State) -> Notice by anyone {
  claim succeeds and result == Notice(db.school)

  Notice(db.school)
}

// Each limit has a type of its own, so that it has its own message. They're tested in this order.
pub type NamesText = Text
  where it.size <= typed_names.max_bytes,
    "That's more text than the form can take. Take out any extra spaces or lines, and keep to 40 names of up to 60 characters."

pub type ShortNames = NamesText
  where not typed_names.split(it).any(name => typed_names.is_too_long(name)),
    "A name can have 60 characters at most. Shorten each one that's marked below."

pub type TypedNames = ShortNames
  where 1 <= typed_names.split(it).size <= typed_names.max_names,
    "Type from 1 to 40 names, with a comma or a new line after each."

pub data NewOffer { occasion: Occasion, names: TypedNames, sender: PersonName, contact: Contact }

// This is generous, since the families at an open evening all share the school's address.
const offers_per_address = rate.Rate { name: "offers", n: 100, per: 1h }

// Returns the code for the family to write on the picture.
export mutation offer_photo(
  _user: User?,
  request: Request,
  offer: NewOffer,
) -> After<NewOffer, Text> by anyone {
  // So this can't answer from the store, which only `save` is given.
  claim never uses saved_state.Store

  if not rate.spend(offers_per_address, "{request.source()}", 1) {
    fail calls.forbidden(
      "A lot of photos have come from your network. Please try again in an hour."
    )
  }

  After(offer)
}

NewOffer is backend.Change {
  fn save(self, _user: User?, edit db: State, edit tx: Tx) -> Text {
    // A refusal depends only on the adviser's settings and the number of offers.
    claim if check_taking_offers(old db.school, old db.offers.size()) fails refusal {
      fails calls.CallError(sent) and sent == refusal
    } else {
      succeeds
    }

    // A code is drawn at random, so it says nothing of who attends or what was typed.
    claim if succeeds { last random_code() returned code and code == result }

    // The offer is saved in the family's words, and nothing else changes.
    claim identical(db, State { ..old db, offers: db.offers })
    claim if succeeds {
      old db.offers.row(result) is none
        and db.offers.differs_only_at(old db.offers, result)
        and identical(db.offers.row(result), some(Private(yearbook_staff, @sent(tx.now))))
    }

    check_taking_offers(db.school, db.offers.size())
    add_offer(edit db.offers, @sent(tx.now))
  }
}

fn NewOffer.sent(self, now: Moment) -> Offer {
  names = typed_names.split(@names)
  Offer { occasion: @occasion, names, sender: @sender, contact: @contact, sent_at: now }
}

// The limit keeps a flood of junk from using up the codes, or swamping the desk.
const max_offers = 3_000

fn check_taking_offers(school: School, offers_saved: Int) {
  if not school.is_open {
    fail calls.forbidden("The yearbook has stopped taking photos, so this one wasn't sent.")
  }

  if offers_saved >= max_offers {
    fail calls.forbidden("The yearbook has more offers than it can hold. Please tell its adviser.")
  }
}

// Saves an offer under a code that no other has, and returns that.
pub fn add_offer(edit offers: Offers, take offer: Offer) -> Text {
  var code = random_code()
  while offers.has(code) { code = random_code() }
  offers.insert(code, Private(yearbook_staff, offer))
  code
}

// A code such as "KT-482". A running number would tell families how many offers there are. The
// letters leave out vowels and those that look like digits.
fn random_code() -> Text {
  letters = "CDFHJKMNPRTVWX"
  first = Char(letters[Random.below(letters.size)])
  second = Char(letters[Random.below(letters.size)])
  "{first}{second}-{100 + Random.below(900)}"
}
