// Which photo and which of its names the reviewer is on, and what they can do to them.
import ../../../src/matching
import ../../../src/photos { Name, OfferedPhoto }
import ../../../src/placing

// What's being asked in a dialog. It names its photo, so that it can't drift to another.
pub type Question = who_is(code: Text, name: Name) | who_else(code: Text)

// `listed` has the codes in the table, and `filters` changes whenever the person asks for others.
pub helper desk(photos: List<OfferedPhoto>, listed: List<Text>, filters: Text, first_code: Text?) {
  var held: (Text, Text?) = (filters, first_code)
  var row_to_take = 0
  var name_position: Int? = none
  pub var question: Question? = none

  // The cursor holds on to its photo as the queue reorders, and even if someone else takes the
  // photo out of it. Otherwise a key could land on a photo that the reviewer hasn't looked at.
  live held_code = if @held.0 == filters { @held.1 } else { none }
  live nearest_code = listed.get(min(@row_to_take, listed.size - 1))

  pub live photo = photos.first_where(it => it.code == @held_code)
    else photos.first_where(it => it.code == @nearest_code)

  live names = @photo?.names else []

  pub live name = @names.first_where(it => it.position == @name_position)
    else @names.first_where(it => it.identity is :open(_))
    else @names.first()

  live code = @photo?.code

  task hold_photo {
    restart on @code, filters, @held_code

    @held = (filters, @code)
    @row_to_take = 0
    @name_position = none
    if @code is some(shown) { Window.reveal_row("offers", shown) }
  }

  pub fn select(chosen: Str) { @held = (filters, chosen) }

  pub fn select_name(position: Int) { @name_position = position }

  pub fn ask(asked: Question?) { @question = asked }

  // The cursor moves on at once, so that a quick reviewer's next key is for the next name.
  pub fn confirm(photo_code: Str, position: Int, student_id: Text?) {
    next = @names.first_where(it => it.position > position and it.identity is :open(_))
    @name_position = next?.position else position
    @question = none
    Server.matching.confirm(photo_code, position, student_id)
  }

  pub fn add_student(photo_code: Str, student_id: Str) {
    @question = none
    Server.matching.add_student(photo_code, student_id)
  }
}
