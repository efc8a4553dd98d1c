// The book, with each spread drawn as two open pages.
import icons { Icon }
import widgets/toasts
import ../../share/words
import ../../src/account
import ../../src/photos { OfferedPhoto }
import ../../src/roster
import ../../src/spreads { Planned }
import ./name_chips
import ./shell { Shell }
import ./spread_dialogs { CutSpread, NewSpread, SpreadEditor }
import ./swap_picker { SwapPicker }

view SpreadsScreen() at "/spreads" in Shell {
  live me = await Server.account.me()
  live planned = await Server.spreads.list()
  live photos = await Server.photos.list()
  live students = await Server.roster.list()
  live next_page = min((@planned.last()?.plan.page else 0) + 2, 998)
  var is_adding = false
  var swapping: OfferedPhoto? = none

  <title>"Spreads"</title>
  <main class="flow">
    <header>
      <hgroup><h1>"Spreads"</h1><p>{summary(@planned, @photos)}</p></hgroup>
      if @me.is_adviser {
        <button class="primary" on.click={@is_adding = true}>
          <Icon name={icons.plus}/>"Add a spread"
        </button>
      }
    </header>
    if @planned.is_empty() {
      <p class="empty">"There are no spreads yet. The adviser adds them here."</p>
    }
    if @photos.any(photo => photo.pile is :placed) {
      <p class="muted"><span class="sole-key">"★"</span> " marks a student's only appearance."</p>
    }
    <div class="book">
      for spread in @planned {
        <SpreadCard
          spread={spread}
          photos={@photos.filter(photo => photo.spread?.id == spread.id)}
          only_here={@students.count(student => student.pages == [spread.plan.page])}
          may_change={@me.is_adviser}
          on.swap={@swapping = value}
        />
      }
    </div>
    if @is_adding {
      <NewSpread page={@next_page} on.close={@is_adding = false}/>
    }
    if @swapping is some(photo) {
      <SwapPicker
        key={photo.code}
        photo={photo}
        on.done={
          toasts.show(value, kind: :success, duration: 3s)
          if @swapping?.code == photo.code { @swapping = none }
        }
        on.close={@swapping = none}
      />
    }
  </main>
}

fn summary(planned: [Planned], photos: [OfferedPhoto]) -> Text {
  slots = planned.sum(spread => Int(spread.plan.slots)).with_noun("slot", "slots")
  filled = "{planned.sum(spread => spread.filled)} of {slots} filled"
  awaited = photos.count(photo => photo.pile is :placed and not photo.is_handed_in)
  if awaited == 0 {
    filled
  } else {
    "{filled} · {awaited.with_noun("picture", "pictures")} not handed in"
  }
}

// `only_here` counts the students who are on no other spread.
view SpreadCard(
  spread: Planned,
  photos: [OfferedPhoto],
  only_here: Int,
  may_change: Bool,
  on.swap: OfferedPhoto,
) {
  live title = spread.plan.title
  var is_editing = false
  var is_cutting = false

  <article aria-label={@title}>
    <header>
      <h2>{@title}</h2>
      <p>"{words.pages(spread.plan.page)} · {words.room(spread.plan.slots - spread.filled)}"</p>
      if may_change {
        <button class="ghost small" aria-label="Edit {@title}" on.click={@is_editing = true}>
          "Edit"
        </button>
        <button class="ghost small" aria-label="Cut {@title}" on.click={@is_cutting = true}>
          <Icon name={icons.scissors}/>"Cut"
        </button>
      }
    </header>
    <ul class="pages" tabindex="-1">
      for photo in photos {
        <li>
          <FilledSlot photo={photo}/>
          <button
            class="ghost small swap"
            aria-label="Swap {photo.occasion}, {photo.code}"
            on.click={on.swap(photo)}
          >
            <Icon name={icons.arrow_left_right}/>"Swap"
          </button>
        </li>
      }
      for _ in photos.size..spread.plan.slots {
        <li><a class="slot free" href="/review">"Free slot"</a></li>
      }
    </ul>
    if only_here > 0 {
      <p class="only-here">
        <Icon name={icons.star}/>"The only spread for {only_here.with_noun("student", "students")}"
      </p>
    }
    if @is_editing {
      <SpreadEditor spread={spread} on.close={@is_editing = false}/>
    }
    if @is_cutting {
      <CutSpread spread={spread} on.close={@is_cutting = false}/>
    }
  </article>
}

view FilledSlot(photo: OfferedPhoto) {
  live unconfirmed = photo.names.count(name => name.identity is :open(_))

  <a class="slot" href="/review?pile=placed&photo={photo.code}">
    <b>{photo.occasion}</b>
    <span class="faces">
      for student in name_chips.confirmed_students(photo.names) {
        <span
          class.sole={student.count == 1}
          title={if student.count == 1 { "Their only appearance" }}
        >
          {student.name}
        </span>
      }
    </span>
    <span class="flags">
      if @unconfirmed > 0 {
        <span class="badge primary">"{@unconfirmed} to confirm"</span>
      }
      if not photo.is_handed_in {
        <span class="badge warning">"Waiting for {photo.code}"</span>
      }
    </span>
  </a>
}
