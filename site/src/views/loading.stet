import ./carousel { Carousel }
import ./flag_list { FlagList }
import ./hand { HeldVial }
import ./shelf { Shelf }
import ./timeline { Timeline }

// The screen on which the tray is filled.
pub view Loading() {
  <div class="workbench" on.touchmove={if hand.held is not none { event.prevent_default() }}>
    <Shelf/>
    <div class="middle"><Carousel/></div>
    <FlagList/>
  </div>
  <Timeline/>
  <HeldVial/>
}
