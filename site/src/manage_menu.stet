// What a lead can do to an item.
import calls
import icons { Icon }
import router
import widgets/dialog
import widgets/menus { Menu, MenuItem, MenuLink }
import ../../src/items { ItemFile }
import ../../src/retiring

pub view ManageMenu(file: ItemFile, on.edit) {
  live code = file.summary.code
  live decision = calls.deciding_on(file.subject)

  action remove() {
    skip if running

    if file.removal_refusal is some(reason) {
      if await dialog.confirm("Remove {@code}?", reason, accept: "Retire it instead") { retire() }
      return
    }

    detail = "Nobody has used it, and its identifier will be free again."
    if await dialog.confirm("Remove {@code}?", detail, accept: "Remove it", is_destructive: true) {
      await Server.retiring.remove(@decision.seen)
      router.push("/")
    }
  }

  action retire() {
    skip if running

    detail =
      "It keeps its record, but takes no more contributions or verdicts unless it's reinstated."
    if await dialog.confirm("Retire {@code}?", detail, accept: "Retire it", is_destructive: true) {
      await Server.retiring.retire(@decision.seen)
    }
  }

  <Menu aria-label="Manage">
    view label() { "Manage" <Icon name={icons.chevron_down}/> }
    <MenuItem on.click={on.edit()}>"Edit details and reviewers"</MenuItem>
    <MenuLink href="/new-item?source={@code}">"List a derived item"</MenuLink>
    if file.is_unused {
      <MenuItem on.click={remove()}>"Remove"</MenuItem>
    }
    if file.removal_refusal is not none {
      <MenuItem on.click={retire()}>"Retire"</MenuItem>
    }
  </Menu>
}
