// The photo that the cursor is on, with a row for each name to confirm.
import icons { Icon }
import widgets/relative_time { RelativeTime }
import ../../../src/guessing { Reason }
import ../../../src/photos { Name, OfferedPhoto, Suggestion }
import ../../../src/placing
import ../name_chips { StudentLabel }
import ./asking { asking }
import ./changes { changes, is_ticked }
import ./cursor { cursor, name_id }
import ./keys { Key }

pub view PhotoPanel(
  photo: OfferedPhoto,
  cursor: cursor,
  asking: asking,
  changes: changes,
  on.help,
) {
  <section class="panel" aria-label="The chosen photo" tabindex="-1">
    <header>
      <div>
        <h2 aria-live="polite">{photo.occasion}</h2>
        <p class="origin">
          <code>{photo.code}</code>
          " from {photo.sender}"
          if not photo.contact.is_blank() { " ({photo.contact})" }
          ", "
          <RelativeTime at={photo.sent_at} is_past={true}/>
        </p>
      </div>
      <PhotoButtons photo={photo} asking={asking} changes={changes}/>
    </header>
    <ol class="names" id="names">
      for name in photo.names key (photo.code, name_id(name)) {
        <NameRow code={photo.code} name={name} cursor={cursor} asking={asking} changes={changes}/>
      }
    </ol>
    <footer>
      <button class="ghost small" on.click={asking.ask(:who_else(photo.code))}>
        <Icon name={icons.user_plus}/>"Add someone"<Key letter="a"/>
      </button>
      <HandedIn photo={photo}/>
      <span class="legend wide-only">
        <Key letter="j"/><Key letter="k"/>" photos " <Key letter="h"/><Key letter="l"/>" names"
      </span>
      <button class="ghost small wide-only" on.click={on.help()}>
        "All keys"<Key letter="?"/>
      </button>
    </footer>
  </section>
}

view PhotoButtons(photo: OfferedPhoto, asking: asking, changes: changes) {
  if photo.spread is some(spread) { <span class="badge success">"On {spread.title}"</span> }
  if photo.pile is :dropped {
    <span class="badge">"Dropped"</span>
  } else {
    <button class="primary" on.click={asking.ask(:which_spread(photo))}>
      if photo.pile is :queue { "Place" } else { "Move" }
      <Key letter="p"/>
    </button>
    <button on.click={asking.ask(:which_photo(photo))}>"Swap"<Key letter="s"/></button>
    <button on.click={asking.ask(:drop(photo))}>"Drop"<Key letter="d"/></button>
  }
  if photo.pile is not :queue {
    <button on.click={changes.send_back(photo)}>"Back to queue"<Key letter="b"/></button>
  }
}

view HandedIn(photo: OfferedPhoto) {
  <label>
    <input
      type="checkbox"
      checked={is_ticked(photo)}
      on.change={Server.placing.set_handed_in(photo.code, checked)}
    />
    <span>"Picture handed in " <Key letter="i"/></span>
  </label>
}

view NameRow(code: Text, name: Name, cursor: cursor, asking: asking, changes: changes) {
  live is_current = cursor.name?.position == name.position
  live typed = name.typed else ""

  <li
    id="name-{name.position}"
    aria-current={if @is_current { "true" }}
    on.pointerdown={cursor.select_name(name.position)}
  >
    <span class="typed">
      if name.typed is none { <i class="muted">"Added by staff"</i> } else { "“{@typed}”" }
    </span>
    <div class="choices">
      match name.identity {
        :student(student) => <span class="confirmed">
          <Icon name={icons.check}/><StudentLabel student={student}/>
        </span>
        :not_a_student => <span class="muted">"Not a student"</span>
        :open(suggestions) => {
          for index, suggestion in suggestions key suggestion.student.id {
            <SuggestionButton
              suggestion={suggestion}
              letter={keys.key_for(name, index)}
              aria-label="{@typed} is {suggestion.student.name}"
              on.click={changes.confirm(code, name.position, suggestion.student.id)}
            />
          }
          if suggestions.is_empty() { <span class="muted">"No suggestions"</span> }
        }
      }
    </div>
    if name.identity is :open(_) {
      <button
        class="ghost small"
        aria-label="Find {@typed}"
        on.click={asking.ask(:who_is(code, name))}
      >
        "Find"
        <Key letter="f"/>
      </button>
      <button
        class="ghost small"
        aria-label="{@typed} is not a student"
        on.click={changes.confirm(code, name.position, none)}
      >
        "Not a student"
        <Key letter="n"/>
      </button>
    } else {
      <button
        class="ghost small"
        aria-label="Undo the match for {name.typed else "an added student"}"
        on.click={changes.unmatch(code, name)}
      >
        "Undo"
        <Key letter="u"/>
      </button>
    }
  </li>
}

table explain(reason: Reason) -> Str {
  :same           => ""
  :nickname       => "nickname"
  :spelling       => "spelling"
  :matched_before => "matched before"
  :among_words    => "among other words"
  :partial        => "part of the name"
}

view SuggestionButton(suggestion: Suggestion, letter: Str, ...button) {
  <button class="small suggestion" class.weak={not suggestion.is_best} ...>
    <StudentLabel student={suggestion.student}/>
    if suggestion.reason is not :same { <i class="muted">{explain(suggestion.reason)}</i> }
    if not letter.is_empty() { <Key letter={letter}/> }
  </button>
}
