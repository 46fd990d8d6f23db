// The register's totals. Each links to the items that it counts.
import ../../src/register { Summary }

pub view Overview(items: List<Summary>) {
  in_use = items.count(item => item.status is not :retired)
  verified = items.count(item => item.status is :verified)
  stranded = items.count(item => item.cover is :nobody)
  fragile = items.count(item => item.cover is :one)

  if stranded > 0 {
    <div class="alert danger">
      <p>
        "Nobody is left to review "
        <a href="/?filter=cover:nobody">{stranded.with_noun("item", "items")}</a>
        ". A quality lead has to qualify someone."
      </p>
    </div>
  }
  <dl class="stats">
    <div>
      <dt>"Verified"</dt>
      <dd><a href="/?filter=status:verified">"{verified} of {in_use}"</a></dd>
      <dd>
        <progress aria-label="Share verified" value={verified} max={max(in_use, 1)}></progress>
      </dd>
    </div>
    <Total
      label="Awaiting review"
      filter="status:awaiting_review"
      count={items.count(item => item.status is :awaiting_review)}
    />
    <Total
      label="Changes requested"
      filter="status:changes_requested"
      count={items.count(item => item.status is :changes_requested)}
    />
    <Total
      label="One reviewer left"
      filter="cover:one"
      count={fragile}
      class.caution={fragile > 0}
    />
  </dl>
}

view Total(label: Str, filter: Str, count: Int, ...div) {
  <div ...>
    <dt>{label}</dt><dd><a href="/?filter={filter}" aria-label="{label}: {count}">"{count}"</a></dd>
  </div>
}
