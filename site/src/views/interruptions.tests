// What else a coach may do in `small_tryout` while second looks are under way.
import test_tabs { BrowserTab, css, open_tab, wait }
import ./pages { card, choose, edit_details, go_to, import_sheet, place, toggle_available }

pub type Interruption =
  | pin
  | new_bib
  | other_score
  | sheet
  | new_evaluator
  | less_caution
  | stand_down
  | reload
  | saved_copy
  | other_tab

// This ends on the second-look list.
pub fn interrupt(tab: BrowserTab, interruption: Interruption) {
  go_to(tab, "Board")
  match interruption {
    :pin => place(tab, "Ben", "Pin to Blues")
    :new_bib => {
      edit_details(tab, "Gus")
      tab.type("Bib", "70")
      tab.click("Save")
      tab.click("Close")
    }
    :other_score => {
      tab.click(card("Gus"))
      tab.type("Stan’s score for Gus", "1")
      tab.click("Close")
    }
    :sheet => import_sheet(tab, "Name,Gail\nCy,4\nAva,8")
    :new_evaluator => import_sheet(tab, "Name,Uma\nEve,3")
    :less_caution => {
      go_to(tab, "Second look")
      tab.type("Flag a chance of error from", "2 in 5")
    }
    :stand_down => toggle_available(tab, "Gail")
    :reload => tab.reload()
    :saved_copy => {
      choose(tab, "Save a copy")
      copied = tab.downloads().last() else panic("a copy is saved")
      tab.add_file("copy.json", "application/json", copied.body)
      go_to(tab, "Second look")
      tab.click("Start a new list")
      choose(tab, "Open a saved copy")
      tab.type(css("input[type=file]"), "copy.json")
      wait(1s)
    }
    :other_tab => {
      other = open_tab("/")
      place(other, "Cy", "Pin to Not placed")
      other.close()
      wait(1s)
    }
  }

  go_to(tab, "Second look")
}
