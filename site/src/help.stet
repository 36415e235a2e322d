// The rules, in the player's words.
import icons { Icon }
import widgets/dialog

pub view Help() {
  var is_open = false

  <button class="ghost" on.click={@is_open = true}><Icon name={icons.book_open}/>"Rules"</button>
  if @is_open {
    <dialog.Dialog class="help" aria-label="Rules" on.close={@is_open = false}>
      // With the focus here, rules that are taller than the screen open at their top.
      <h2 tabindex="-1" autofocus>"How a sewer ball works"</h2>
      <p>
        "The ball nearly fills the tunnel, so water banks up behind it and squirts out underneath. That jet loosens the silt ahead, and the ball pushes along what's left."
      </p>
      <dl>
        <dt>"Fit"</dt>
        <dd>
          "A ball only enters a tunnel that's wider than it is. A loose one wastes water, and rolls over some of the silt."
        </dd>
        <dt>"Forks"</dt>
        <dd>
          "The ball takes the strongest flow among the tunnels that it fits. Steep, roomy tunnels flow best, and a heap of silt chokes one. Until you've tried a plan, its dotted line is only a forecast, since the silt moves as the ball comes."
        </dd>
        <dt>"Stalls"</dt>
        <dd>
          "The ball stalls when the water behind can't overcome the bank ahead. The jet wears the bank down until it surges on, or the water runs out. The crew then winches the ball up, and the bank stays."
        </dd>
        <dt>"Silt"</dt>
        <dd>
          "Every unit is settled, suspended or trapped, and none disappears. Suspended silt follows the water down every branch, even where the ball can't go. What's spilled in a room stays there."
        </dd>
        <dt>"Stars"</dt>
        <dd>
          "Trap the quota before your flushes run out to win a star. Keeping within the limits on spills and on water wins one more each. Undo is free."
        </dd>
        <dt>"Notebook"</dt>
        <dd>
          "Every flush is noted as it ends, and stays through Undo and Start over. While you plan, the notebook lists what you've tried after the very same flushes. Press a try to plan it again, and the forecast and the dotted line show what really happened."
        </dd>
        <dt>"Best job"</dt>
        <dd>
          "The notebook also keeps your best win in each district: the most stars, then the fewest barrels, then the least spilled. Start over, and you can bring it back."
        </dd>
        <dt>"Foreman"</dt>
        <dd>
          "If you're stuck, ask the foreman. He names a ball and a gate, or says how many flushes to take back. Ask how much water, and he puts the whole plan in the planner. He costs no stars, and doing as he says always ends in three."
        </dd>
      </dl>
      <footer>
        <button class="primary" on.click={@is_open = false}>"Back to the sewer"</button>
      </footer>
    </dialog.Dialog>
  }
}
