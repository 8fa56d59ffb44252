// The frame that her own pair and a shared one have in common. They have to be laid out alike, for
// the reason that's given at `close` in shared_pair.stet.

pub view PairSection(children: view(), ...section) {<section tabindex="-1" ...>children()</section>}

// A section's top row. Any children go beside the title, or above it if there's no room.
pub view TopRow(title_id: HtmlName, title: Str, children: view()) {
  <header><h2 id={title_id}>{title}</h2>children()</header>
}
