// One item: where it comes from, who has helped write it, and who can still review it.
import avatar { Avatar }
import icons { Icon }
import ../../src/account
import ../../src/items { ItemFile }
import ../../src/team
import ./edit_dialog { EditDialog }
import ./history_screen { Timeline }
import ./labels { StandingBadge, StatusLabel }
import ./layout { Shell }
import ./manage_menu { ManageMenu }
import ./reinstate_dialog { ReinstateDialog }
import ./revision_dialog { RevisionDialog }
import ./sign_on_dialog { SignOnDialog }
import ./trace { Trace }
import ./verdicts { Verdicts }

type Dialog = sign_on | revision | details | reinstatement

view ItemScreen(code: Text) at "/items/{code}" in Shell {
  live file = await Server.items.get(code)
  live is_lead = await Server.account.is_lead()
  live active = await Server.team.active()
  live item = @file.summary
  var opened: Dialog? = none

  <title>"{@item.code} · {@item.title}"</title>
  <header>
    <hgroup>
      <p class="eyebrow">
        <span class="code">{@item.code}</span> <span>{@item.kind.label}</span>
        <span>"Revision {@file.subject.baseline.revision}"</span> <StatusLabel
          status={@item.status}
        />
      </p>
      <h1>{@item.title}</h1>
      if not @file.details.location.is_blank() { <p class="location">{@file.details.location}</p> }
    </hgroup>
    if @item.status is not :retired {
      if @is_lead { <ManageMenu file={@file} on.edit={@opened = :details}/> }
      if @file.my_standing is :wrote_item {
        <button on.click={@opened = :revision}>
          <Icon name={icons.git_commit_horizontal}/>"Issue a revision"
        </button>
      } else {
        <button on.click={@opened = :sign_on}>
          <Icon name={icons.pen_line}/>"Sign on to contribute"
        </button>
      }
    } else if @is_lead {
      <button on.click={@opened = :reinstatement}>
        <Icon name={icons.archive_restore}/>"Reinstate"
      </button>
    }
  </header>
  <CoverWarning file={@file}/>
  <Trace file={@file}/>
  <div class="item-columns">
    <div class="stack">
      <Verdicts file={@file}/>
      <section class="card stack"><h2>"History"</h2><Timeline entries={@file.history}/></section>
    </div>
    <aside class="stack">
      <Reviewers file={@file}/>
      <Contributors names={@item.contributors}/>
    </aside>
  </div>
  match @opened {
    some(:sign_on) => <SignOnDialog code={@item.code} on.close={@opened = none}/>
    some(:revision) => <RevisionDialog subject={@file.subject} on.close={@opened = none}/>
    some(:details) => <EditDialog file={@file} active={@active} on.close={@opened = none}/>
    some(:reinstatement) => <ReinstateDialog
      file={@file}
      active={@active}
      on.close={@opened = none}
    />
    none => {}
  }
}

view CoverWarning(file: ItemFile) {
  places = if file.source is some(source) { "it or to {source.code}" } else { "it" }

  if file.summary.cover is :nobody {
    <p class="alert danger">
      "Nobody is left to review this item. No one can sign on to {places} until a quality lead qualifies a reviewer."
    </p>
  } else if file.summary.cover is :one and file.summary.independent is [name] {
    who = if file.my_standing is :independent { "You are" } else { "{name} is" }
    <p class="alert warning">
      "{who} the last independent reviewer of this item, and so can't sign on to {places}."
    </p>
  }
}

view Reviewers(file: ItemFile) {
  <section class="card stack" id="reviewers">
    <h2>"Qualified reviewers"</h2>
    <ul class="people">
      for reviewer in file.reviewers key reviewer.person.id {
        <li class.muted={reviewer.standing is not :independent}>
          <Avatar name={reviewer.person.name}/>
          <span class="name">{reviewer.person.name}</span>
          <StandingBadge standing={reviewer.standing}/>
        </li>
      }
    </ul>
  </section>
}

view Contributors(names: List<Text>) {
  <section class="card stack" id="contributors">
    <h2>"Contributors"</h2>
    if names.is_empty() {
      <p class="muted">"Nobody has signed on."</p>
    } else {
      <ul class="people">
        for i, name in names key i {
          <li><Avatar name={name}/><span class="name">{name}</span></li>
        }
      </ul>
    }
  </section>
}
