// Draws the dialog that the desk is asking in, if any.
import ../../../src/photos { OfferedPhoto }
import ../../../src/roster { Listed }
import ../../../src/spreads { Planned }
import ../swap_picker { SwapPicker }
import ../warning_dialog { WarningDialog }
import ./asking { Question, asking }
import ./changes { changes }
import ./picking { DropPicked }
import ./spread_picker { SpreadPicker }
import ./student_picker { StudentPicker }

pub view Questions(
  asking: asking,
  changes: changes,
  picked: picking.picks,
  photos: [OfferedPhoto],
  students: [Listed],
  spreads: [Planned],
) {
  // A dialog acts on the photo as it was seen, but warns of it as it is now.
  fn latest(seen: OfferedPhoto) -> OfferedPhoto {
    photos.first_where(it => it.code == seen.code) else seen
  }

  fn finish(answered: Question, code: Text, done: Str) {
    asking.close_if_open(answered)
    changes.finish_move([code], done)
  }

  asked = asking.question else return

  match asked {
    :who_is(code, name) => <StudentPicker
      title="Who is “{name.typed else ""}”?"
      students={students}
      on.pick={changes.confirm(code, name.position, value)}
      on.close={asking.close()}
    />
    :who_else(code) => <StudentPicker
      title="Who else is in the picture?"
      students={students}
      on.pick={changes.add_student(code, value)}
      on.close={asking.close()}
    />
    :which_spread(photo) => <SpreadPicker
      key={photo.code}
      photo={photo}
      unconfirmed={latest(photo).names.count(name => name.identity is :open(_))}
      spreads={spreads}
      on.placed={finish(asked, photo.code, "“{photo.occasion}” is on {value.plan.title}.")}
      on.swap={asking.ask(:which_photo(photo))}
      on.close={asking.close()}
    />
    :which_photo(photo) => <SwapPicker
      key={photo.code}
      photo={photo}
      on.done={finish(asked, photo.code, value)}
      on.close={asking.close()}
    />
    :drop(photo) => <DropDialog
      photo={latest(photo)}
      students={students}
      on.done={finish(asked, photo.code, "“{photo.occasion}” has been dropped.")}
      on.close={asking.close()}
    />
    :drop_picked(codes) => <DropPicked
      codes={codes}
      photos={photos}
      students={students}
      picked={picked}
      on.done={changes.finish_move(codes, value)}
      on.close={asking.close()}
    />
    :take_back(photo) => <WarningDialog
      removal={:take_back(photo.code)}
      title="Send “{photo.occasion}” back to the queue?"
      accept="Send it back"
      on.done={finish(asked, photo.code, "“{photo.occasion}” is back in the queue.")}
      on.close={asking.close()}
    />
    :unmatch(removal) => <WarningDialog
      removal={removal}
      title="Undo this match?"
      accept="Undo it"
      on.done={asking.close_if_open(asked)}
      on.close={asking.close()}
    />
    :undo(move) => <WarningDialog
      removal={:undo(move)}
      title="Undo your move of “{move.occasion}”?"
      accept="Undo it"
      on.done={changes.finish_undo(move)}
      on.close={asking.close()}
    >
      <p>"It would go back to the queue."</p>  // No other undo takes a photo out of the book.
    </WarningDialog>
  }
}

// A photo in the queue is nobody's appearance yet, but it may be their only hope of one.
view DropDialog(photo: OfferedPhoto, students: [Listed], on.done, on.close) {
  live ids = photo.prospect?.only_chance_for else []
  live hopeful = students.filter(student => @ids.has(student.entry.id))

  <WarningDialog
    removal={:drop(photo.code)}
    title="Drop “{photo.occasion}”?"
    accept="Drop it"
    has_other_cost={not @hopeful.is_empty()}
    on.done={on.done()}
    on.close={on.close()}
  >
    if not @hopeful.is_empty() {
      names = @hopeful.map(student => student.name).join(", ")
      <p class="alert warning">"It's the only waiting photo that would bring in {names}."</p>
    }
  </WarningDialog>
}
