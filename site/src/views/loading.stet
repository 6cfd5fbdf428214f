import ./carousel { Carousel }
import ./flag_list { FlagList }
import ./shelf { Shelf }

// The screen on which the tray is filled.
pub view Loading() {
  <div class="workbench">
    <Shelf/>
    <div class="middle"><Carousel/></div>
    <FlagList/>
  </div>
}
