// A lane of the car deck from above, drawn to scale, with a ruler for the meters that are needed.
import ../../src/desk { ListedOffer }
import ./parts { isolated }

pub view Lane(trucks: List<ListedOffer>, need: Int) {
  freed = trucks.sum(truck => truck.bid.meters)

  <figure class="deck">
    <div class="lane" role="img" aria-label="{freed} m of trucks, where {need} m are needed">
      for truck in trucks {
        <div
          class="truck"
          style.flex-grow="{truck.bid.meters}"
          title="{isolated(truck.plate)}, {truck.bid.meters} m"
        >
          <div class="trailer"><b>{truck.plate}</b><span>"{truck.bid.meters} m"</span></div>
          <div class="cab"></div>
        </div>
      }
      if freed < need { <div class="gap" style.flex-grow="{need - freed}"></div> }
    </div>
    <div class="ruler">
      <div class="needed" style.flex-grow="{need}"></div>
      if freed > need { <div class="excess" style.flex-grow="{freed - need}"></div> }
    </div>
    <figcaption>
      <span class="needed-label">"{need} m needed"</span>
      if freed > need {
        <span class="excess-label">"{freed - need} m excess"</span>
      } else if freed < need {
        <span class="gap-label">"{need - freed} m short"</span>
      } else {
        <span>"An exact fit"</span>
      }
    </figcaption>
  </figure>
}
