// Says what couldn't be restored from the save. It covers nothing, so play can go on.
import icons { Icon }
import ../progress
import ../rules/rescue { Loss }
import ./order_pad

table about(loss: Loss) -> Str? {
  :nothing    => none
  :part       => "Some of your saved progress couldn't be read. The rest has been kept."
  :everything => "None of your saved progress could be read, so you're starting afresh."
}

pub view Notice() {
  if progress.loss != :nothing or progress.go.is_cut_short {
    <div id="notice" class="alert warning" role="alert">
      <div>
        if about(progress.loss) is some(text) { <p>{text}</p> }
        if progress.go.is_cut_short {
          <p>"Only part of your go at this evening could be restored."</p>
        }
      </div>
      <button
        class="ghost icon small"
        aria-label="Dismiss this notice"
        on.click={
          progress.dismiss_notice()
          order_pad.focus()
        }
      >
        <Icon name={icons.x}/>
      </button>
    </div>
  }
}
