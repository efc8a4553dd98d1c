// Finding a swap or a trade, and the question before a swap. `removing.remove` makes the swap, and
// `placing.trade` the trade.
import server/backend { Staff }
import ./access
import ./book { Photo }
import ./moves
import ./named_students { NamedStudent }
import ./photos { SpreadTag }
import ./removing { Swap, Warning }
import ./rows { Place }
import ./state { State }
import ./survey { Survey }
import ./weighing

pub data PhotoTag { code: Text, occasion: Text, spread: SpreadTag?, is_handed_in: Bool }

// `lost` has students' names.
pub type Effect = swap(balance: Int, lost: List<Text>) | trade
pub data Choice { photo: PhotoTag, effect: Effect }

// Returns a photo's swaps, and then its trades. `from` is the spread that the editor saw it on, or
// none if they saw it in the queue.
export query choices(staff: Staff, db: State, code: Text, from: Text?) -> List<Choice> {
  moves.check_place(db, staff, code, Place.of(from))
  (survey, photo) = (Survey(access.book(db, staff)), access.photo(db, staff, code))
  swaps = weighing.swaps_for(survey, photo).map(it => Choice {
    photo: tag(survey, it.other),
    effect: :swap(it.balance, it.lost.map(id => survey.names[id]).sorted()),
  })

  swaps + weighing.trades_for(survey, photo)
    .map(it => Choice { photo: tag(survey, it), effect: :trade })
}

// Only `warning` has to be the same when the swap is made.
pub data SwapQuestion {
  swap: Swap,
  incoming: PhotoTag,
  outgoing: PhotoTag,
  warning: Warning,
  unconfirmed: List<NamedStudent>,
}

export query question(staff: Staff, db: State, swap: Swap) -> SwapQuestion {
  claim if succeeds {
    result.swap == swap and result.warning.is_right(db, :swap(swap))
  }

  warning = removing.warning(staff, db, :swap(swap))
  survey = Survey(access.book(db, staff))
  incoming = access.photo(db, staff, swap.incoming)
  outgoing = access.photo(db, staff, swap.outgoing)
  SwapQuestion {
    swap,
    incoming: tag(survey, incoming),
    outgoing: tag(survey, outgoing),
    warning,
    unconfirmed: named_students.by_name(
      weighing.unconfirmed(survey, incoming, outgoing),
      survey.book.students,
    ),
  }
}

fn tag(survey: Survey, photo: Photo) -> PhotoTag {
  PhotoTag {
    code: photo.code,
    occasion: photo.offer.occasion,
    spread: if photo.review.place is :spread(id) { photos.spread_tag(survey, id) } else { none },
    is_handed_in: photo.review.is_handed_in,
  }
}
