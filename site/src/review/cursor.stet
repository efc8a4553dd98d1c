// Which photo the reviewer is on, and which of its names.
import ../../../src/photos { Name, OfferedPhoto }

// The photo that the cursor was put on, and the filters that the table had then.
data Held { filters: Text, code: Text? }

// An added student's position is used again once they're removed, so it isn't enough to go by.
pub data NameId { position: Int, added_student: Text? }

pub fn name_id(name: Name) -> NameId {
  added_student: Text? = match name.identity {
    :student(student) if name.typed is none => student.id
    else => none
  }

  NameId { position: name.position, added_student }
}

// The name that the cursor is on, if any, and its photo.
data HeldName { code: Text?, id: NameId? }

// The filters that left the table empty, and the number of offers in all of the piles.
data EmptyTable { filters: Text, all_offers: Int }

// `listed` has the codes in the table, and `filters` changes whenever the person asks for others.
pub helper cursor(
  photos: List<OfferedPhoto>,
  listed: List<Text>,
  filters: Text,
  first_code: Text?,
) {
  var held = Held { filters, code: first_code }
  var last_row = 0
  var held_name = HeldName { code: none, id: none }
  var empty_table: EmptyTable? = none

  // The cursor holds on to its photo as the queue reorders, and even if someone else takes the
  // photo out of it. Otherwise a key could land on a photo that the reviewer hasn't looked at.
  live held_code = if @held.filters == filters { @held.code } else { none }
  live row_to_take = if @held.filters == filters { @last_row } else { 0 }
  live nearest_code = listed.get(min(@row_to_take, listed.size - 1))

  pub live photo = photos.first_where(it => it.code == @held_code)
    else photos.first_where(it => it.code == @nearest_code)

  live code = @photo?.code
  live row = listed.find_where(it => it == @code)
  live names = @photo?.names else []
  live first_name = @names.first_where(it => it.identity is :open(_)) else @names.first()

  live was_deleted = @held_name.code is some(held) and not photos.any(it => it.code == held)

  // A photo that turns up in an empty table is either a new offer or one that someone has moved.
  // Only a new one adds to the number of offers, so this goes by that number.
  live was_moved_in = @empty_table == some(EmptyTable { filters, all_offers: photos.size })

  // The cursor holds on to its name too, even if someone else matches it. It's on none if the name
  // is removed, or if someone else's change has brought the photo. Otherwise a key could land on a
  // name that the reviewer didn't choose.
  pub live name: Name? = if @held_name.code == @code {
    @names.first_where(it => name_id(it) == @held_name.id)
  } else if @was_deleted or @was_moved_in {
    none
  } else {
    @first_name
  }

  task hold_photo {
    restart on @code, @held_code, @row

    if @held.filters != filters { @last_row = 0 }
    @held = Held { filters, code: @code }
    @last_row = @row else @last_row
    if @code is some(shown) and @row is not none { Window.reveal_row("offers", shown) }
  }

  task hold_name {
    restart on @code, @name, filters, photos.size

    @held_name = HeldName { code: @code, id: @name.map(name_id) }
    @empty_table = if @code is none {
      EmptyTable { filters, all_offers: photos.size }
    } else {
      none
    }
  }

  pub fn select(chosen: Str) {
    @held = Held { filters, code: chosen }
    @empty_table = none
  }

  // If it's on one of these photos, it takes whichever is in that row next. This reads only vars,
  // since a caller that has waited still has the cursor's arguments from before.
  pub fn let_go_of(photo_codes: [Text]) {
    if photo_codes.any(it => it == @held.code) { @held.code = none }
  }

  pub fn step_photo(by: Int) {
    // If the cursor's photo has left the table, the next one is already in its row.
    from = @row else (if by > 0 { @last_row - 1 } else { @last_row })
    if listed.get(from + by) is some(next) { select(next) }
  }

  pub fn select_name(position: Int) {
    id = @names.first_where(it => it.position == position).map(name_id)
    @held_name = HeldName { code: @code, id }
    Window.scroll_into_view("name-{position}")
  }

  pub fn step_name(by: Int) {
    from = @names.find_where(it => it.position == @name?.position)
    next = @names.get(from.map(at => at + by) else 0) else return
    select_name(next.position)
  }

  // Goes to the next unconfirmed name after this one, or to this one if there's none.
  pub fn step_past_name(position: Int) {
    next = @names.first_where(it => it.position > position and it.identity is :open(_))?.position
    select_name(next else position)
  }
}
