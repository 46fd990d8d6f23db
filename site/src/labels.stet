// The small pieces that several screens show.
import icons { Icon }
import ../../src/register { Summary }
import ../../src/state { Standing, Status }

pub view ItemLink(code: Str) { <a class="code" href="/items/{code}">{code}</a> }

// Who is still independent for an item, as a warning if that's one person or nobody.
pub view Independent(item: Summary) {
  names = item.independent.join(", ")

  match item.cover {
    :nobody => <span class="badge danger"><Icon name={icons.octagon_alert}/>"Nobody left"</span>
    :one => <span class="badge warning"><Icon name={icons.triangle_alert}/>"Only {names}"</span>
    :not_needed => <span class="muted">"Needs no reviewer"</span>
    :several => <span>{names}</span>
  }
}

pub view StandingBadge(standing: Standing) {
  <span class="badge" class.success={standing is :independent}>{standing.label}</span>
}

pub view StatusLabel(status: Status) {
  <span
    class="status"
    class.success={status is :verified}
    class.danger={status is :changes_requested}
  >
    {status.label}
  </span>
}
