// A pitch as a buyer sees it.
import icons { Icon }

pub view PitchCard(
  headline: Str,
  body: Str,
  company: Str,
  booth: Str,
  tags: view(),
  children: view(),
  ...article,
) {
  <article class="card pitch" ...>
    <div class="tags">tags()</div>
    <h3>{headline}</h3>
    <p class="body">{body}</p>
    <p class="from">
      <b>{company}</b>
      <span class="booth"><Icon name={icons.map_pin}/>"Booth {booth}"</span>
    </p>
    children()
  </article>
}

// A category has the same color on every screen.
pub view CategoryBadge(id: Int, name: Str) { <span class="badge hue-{id % 6 + 1}">{name}</span> }

// One item of a `<ul class="category-counts">`.
pub view CategoryCount(id: Int, name: Str, count: Int) {
  <li><CategoryBadge id={id} name="{count} {name}"/></li>
}
