// The screen where the inspector enters the points and both drawings.
import extra/zoomable { Zoomable }
import ./badges { FlawAlert }
import ./desk
import ./details_panel { DetailsPanel }
import ./diagram { Diagram }
import ./drawing_panel { DrawingPanel }
import ./points_panel { PointsPanel }

pub view DrawingsScreen() {
  <div class="drawings">
    <div class="column">
      <PointsPanel/>
      <DetailsPanel/>
    </div>
    <div class="column">
      <div class="panel board">
        if desk.order.points.size < 2 {
          <div class="empty">
            <h2>"Begin with the points"</h2>
            <p>
              "Name each place that either drawing measures from or to, such as the tip, the pivot and the ring end."
            </p>
          </div>
        } else {
          <Zoomable label="Diagram"><Diagram/></Zoomable>
        }
      </div>
      <FlawAlert flaw={desk.compared.flaw}/>
      <div class="pair">
        <DrawingPanel side={:workshop} title="Workshop's drawing"/>
        <DrawingPanel side={:buyer} title="Buyer's drawing"/>
      </div>
    </div>
  </div>
}
