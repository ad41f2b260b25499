// The frame around whatever the viewer is looking at closely.
import icons { Icon }
import ../viewpoint

// Only its `children` scroll, so that its title and its `buttons` are always in reach.
pub view Card(title: Str, children: view(), buttons: view() = view() {}) {
  <aside class="close-look" aria-label="Close look">
    <h2>{title}</h2>
    <button class="ghost icon small close" aria-label="Close" on.click={viewpoint.show_whole_map()}>
      <Icon name={icons.x}/>
    </button>
    <div class="body">children()</div>
    <div class="row buttons">buttons()</div>
  </aside>
}

// A row of a `<dl>`.
pub view Fact(name: Str, value: Str) {
  <div class="fact"><dt>{name}</dt><dd>{value}</dd></div>
}
