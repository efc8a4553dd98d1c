// The parts of every dialog that asks whether to go ahead with a change that could cost a student.
import icons { Icon }
import widgets/dialog
import ../../share/words
import ../../src/named_students { NamedStudent }

pub view Frame(title: Str, children: view(), on.close) {
  <dialog.AlertDialog class="warning-dialog" aria-label={title} on.close={on.close()}>
    <h2>{title}</h2>
    children()
  </dialog.AlertDialog>
}

// What a student could lose. A waiting photo is nobody's appearance, but may be their only chance.
pub table Stake | who: Str {
  appearance    | "student"
  chance        | "missing student"
}

// Names those who would lose, or says that nobody would.
pub view Losses(lost: [NamedStudent], stake: Stake = :appearance) {
  if lost.is_empty() {
    <p class="harmless"><Icon name={icons.check}/>"Nobody would lose their only {stake.name}."</p>
  } else {
    students = lost.size.with_noun(stake.who, "{stake.who}s")
    <div class="losses" role="alert">
      <strong>"{students} would lose their only {stake.name}"</strong>
      <Students students={lost}/>
    </div>
  }
}

pub view Students(students: [NamedStudent]) {
  <ul>
    for student in students {
      <li><b>{student.name}</b> " " <small>{words.grade(student.grade)}</small></li>
    }
  </ul>
}

// Enter accepts only what's harmless. Otherwise the focus starts on the button that declines.
pub view Answers(is_harmless: Bool, decline: Str, accept: Str, on.accept, on.close) {
  <div class="answers">
    <button autofocus={not is_harmless} on.click={on.close()}>{decline}</button>
    <button
      class={if is_harmless { "primary" } else { "danger" }}
      autofocus={is_harmless}
      on.click={await on.accept()}
    >
      {accept}
    </button>
  </div>
}
