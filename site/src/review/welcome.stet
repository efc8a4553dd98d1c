// What the desk says while there's no roster to review offers against.
import ../../../src/sample

pub view Welcome(is_adviser: Bool) {
  <div class="card stack">
    <h2>"Start with the roster"</h2>
    if is_adviser {
      <p>
        "The desk needs to know who attends before it can say who's missing. Paste your class lists, or try it on an invented school, which you can clear out later in Settings."
      </p>
      <div class="row">
        <button class="primary" on.click={await Server.sample.load()}>
          "Load the sample school"
        </button>
        <a class="button" href="/roster">"Add my own students"</a>
      </div>
    } else {
      <p>"The adviser hasn't added any students yet, so there's nobody to match names to."</p>
    }
  </div>
}
