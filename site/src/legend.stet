// Says what a drawing's colors mean.

pub view Legend(children: view()) { <ul class="legend">children()</ul> }

// `paint` is a CSS background.
pub view Swatch(paint: Literal, children: view()) {
  <li><span style.background={paint}></span>children()</li>
}
