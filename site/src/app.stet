// The Bean in the Batter: a game in which a bean swims through a baking cake to one guest's slice.
import widgets/dialog
import widgets/tooltips { Tooltips }
import ./controls
import ./game
import ./nights
import ./oven/bake { Bake }
import ./rules/cake { Cake }
import ./rules/holiday { Holiday }
import ./saves
import ./views/dining_room { DiningRoom, Ending, NightEnding }
import ./views/eve { Eve }
import ./views/finale { Finale }
import ./views/glimpses { Visitor }
import ./views/kitchen { Kitchen }
import ./views/oven { Oven, PauseBar }
import ./views/soundtrack { Soundtrack }
import ./views/stage { Stage }

// A new cake could have its bean anywhere, so one is made only when the batter is poured.
claim never uses Cake.new except [Bake.new]

// A new bake has a new plan, so one is poured only from the views where the player asks for it,
// or when a night is left or another tab moves the holiday on.
claim never uses Bake.new except [game.first_bake, game.choose, game.open_holiday]
claim never uses game.choose except [Kitchen, PauseBar, Ending, Eve, NightEnding, Finale]

claim never uses game.open_holiday except [
  Kitchen,
  Eve,
  NightEnding,
  game.leave_night,
  game.start_over,
  game.follow_other_tabs,
]

claim never uses game.leave_night except [PauseBar, leave_with_the_page]

// A crown comes only from a cake that's served.
claim never uses Holiday.end_night except [nights.serve_night, saves.leave_night]
claim never uses nights.serve_night except [game.serve]

// An unfinished holiday is thrown away only if the player says so.
claim before saves.throw_holiday_away() { dialog.confirm returned true }

// This tells other tabs, and the next visit, that the night's cake will never be served.
task leave_with_the_page {
  loop {
    await Window.wait_for(["pagehide"])
    game.leave_night()
  }
}

table backdrop(scene: game.Scene) -> Literal {
  :kitchen                               => "at-kitchen"
  :eve(_)                                => "at-kitchen at-eve"
  :oven(:single) or :paused(:single)     => "at-oven"
  :oven(:night(_)) or :paused(:night(_)) => "at-oven on-holiday"
  :serving(_, _, _)                      => "at-table"
  :finale(_, _)                          => "at-kitchen at-finale"
}

view Page() {
  <main
    class="game light {backdrop(game.scene)}"
    on.keydown={controls.key_down(event)}
    on.keyup={controls.key_up(event)}
  >
    <div class="stage" class.paused={game.is_paused}>
      <Stage/>
      if game.is_paused { <p class="paused-sign">"Paused"</p> }
    </div>
    <Soundtrack/>
    <div class="sidebar">
      if saves.has_failed {
        <p class="unsaved" role="alert">"Your changes couldn't be saved on this device."</p>
      }
      if game.scene is :oven(_) | :paused(_) { <Visitor/> }

      // Each room has a panel of its own, so that it doesn't begin as the last one was scrolled.
      <section class="panel" key={backdrop(game.scene)}>
        match game.scene {
          :kitchen => <Kitchen/>
          :eve(holiday) => <Eve holiday={holiday}/>
          :oven(occasion) | :paused(occasion) => <Oven occasion={occasion}/>
          :serving(feast, occasion, outcome) => {
            <DiningRoom feast={feast} occasion={occasion} outcome={outcome}/>
          }
          :finale(holiday, _) => <Finale holiday={holiday}/>
        }
      </section>
    </div>
    <Tooltips/>
    <dialog.ConfirmDialog/>
  </main>
}
