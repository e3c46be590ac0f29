// The words that go with a room or a draft: the briefing beside it, and the line under it.

// A title that `is_name` is a player's text, in any script.
pub view Briefing(kicker: Str, title: Str, advice: Str, is_name: Bool = false, children: view()) {
  <section class="briefing">
    <p class="kicker">{kicker}</p>
    <h2 class.name={is_name} dir={if is_name { "auto" }}>
      {title}
    </h2>
    <p class="advice">{advice}</p>
    children()
  </section>
}

pub view StatusLine(children: view()) {
  <p class="commentary" role="status">children()</p>
}
