import random
import test_tabs { BrowserTab, css, open_tab }
import ../helpers/pages { bring_back, circle, on_sheet, open_with, tee }

with test_tabs

table Art   | button: Str   | is_mine: Bool {
  drawn_tee | ""            | true
  ring      | ""            | true
  square    | ""            | true
  blank     | "Blank sheet" | false
  sky       | "Night sky"   | false
  peel      | "Orange peel" | false
}

type Step = put(Art) | recall | undo | redo | reload | refused_paste

// What the page should have, by README.md's rules for the drawing that's kept.
data Model { sheet: Art = :drawn_tee, kept: Art? = none }

fn Model.after(self, art: Art) -> Model {
  Model { sheet: art, kept: if @sheet.is_mine { some(@sheet) } else { @kept } }
}

fn Model.offered(self) -> Art? {
  if @kept == @sheet { none } else { @kept }
}

fn put(tab: BrowserTab, art: Art) {
  match art {
    :ring => tab.paste(css(".app"), circle)
    :square => tab.paste(css(".app"), `<svg><path d="M0 0h9v9h-9z"/></svg>`)
    else => if tab.is_enabled(art.button) { tab.click(art.button) }
  }
}

// Takes the steps on the page and in the model. A drawing has to look the same each time it's back.
fn expect_to_follow(steps: [Step]) {
  tab = open_with(tee())
  var now = Model {}, past = List<Model>(), future = List<Model>()
  var looks = Map.of([now.sheet], art => (art, on_sheet(tab)))
  for step in steps {
    var wanted = now.sheet
    match step {
      :put(:drawn_tee) => continue
      :put(art) => {
        put(tab, art)
        wanted = art
      }
      :recall => {
        wanted = now.offered() else continue
        tab.click(bring_back)
      }
      :undo | :redo => {
        other = (if step is :undo { past.pop() } else { future.pop() }) else continue
        if step is :undo { future.push(now) } else { past.push(now) }
        tab.click(if step is :undo { "Undo" } else { "Redo" })
        now = Model {
          sheet: other.sheet,
          kept: if other.kept is none { now.kept } else { other.kept },
        }

        wanted = now.sheet
      }
      :reload => {
        tab.reload()
        (past, future) = ([], [])
      }
      :refused_paste => tab.paste(css(".app"), "hello")
    }

    if wanted != now.sheet {
      past.push(now)
      (now, future) = (now.after(wanted), [])
    }

    if not looks.has(now.sheet) { looks[now.sheet] = on_sheet(tab) }
    expect looks.filter((_, look) => look == on_sheet(tab)).keys() == [now.sheet]
    expect tab.is_visible(bring_back) == (now.offered() is not none)
  }
}

// Opening the page is slow, so these are a few long runs.
test "the last drawing of mine that was replaced comes back, whatever was done since" {
  set_time_limit(120s)
  choices: List<Step> = Art.all.map(art => Step.put(art))
    + [:recall, :recall, :undo, :undo, :undo, :redo, :redo, :reload, :refused_paste]
  var dice = random.new(each(0..4))
  steps = List.filled_by(50, _ => choices[dice.below(choices.size)])
  expect_to_follow(steps + [:put(:sky), :reload, :put(:blank), :recall])
}

test "undoing a change of places loses neither drawing, and nor does redoing it" {
  expect_to_follow([:put(:ring), :recall, :undo, :reload, :recall])
  expect_to_follow([:put(:ring), :recall, :undo, :redo, :reload, :recall])
}

test "undoing a look at a sample keeps the drawing that was kept before it" {
  expect_to_follow([:put(:ring), :put(:sky), :undo, :reload, :recall])
}

test "a drawing that another tab has just saved is the one that's kept" {
  tab = open_with(tee())
  (drawn, saved) = (on_sheet(tab), tab.stored(:local, "onethread.sketch"))
  put(tab, :ring)
  tab.store(:local, "onethread.sketch", saved, is_heard: false)
  put(tab, :sky)
  other = open_tab("/")
  other.click(bring_back)
  expect on_sheet(other) == drawn and on_sheet(tab) == drawn and not tab.is_visible(bring_back)
}

test "if the browser can't save, the page goes on, and what it had saved is left whole" {
  tab = open_with(tee())
  drawn = on_sheet(tab)
  tab.set_storage_full(true)
  put(tab, :ring)
  pasted = on_sheet(tab)
  put(tab, :blank)
  tab.click(bring_back)
  expect on_sheet(tab) == pasted and pasted != drawn
  tab.reload()
  expect on_sheet(tab) == drawn
}
