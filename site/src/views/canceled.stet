// A mailed block, canceled with a postmark.
import ../art/frame { Frame }
import ../art/point { top_left }
import ../rules/post { Parcel }
import ./sheet { Specimen }

pub view Canceled(parcel: Parcel, label: Str) {
  <div class="canceled">
    <Specimen stamps={parcel.block.stamps} label={label}/>
    <svg
      class="postmark"
      style.left="{first_column_percent(parcel)}%"
      viewBox="-50 -50 190 100"
      aria-hidden="true"
    >
      <circle r="47"/>
      <circle r="30"/>
      for line in 0..4 { <path d="M50 {line * 13 - 20}q11-8 22 0t22 0 22 0 22 0"/> }
      <text class="rim">
        <textPath href="#postmark-rim">"A COUNTRY OF STAMPS · POSTE ·"</textPath>
      </text>
      <text class="paid" y="8">"{parcel.block.postage()}¢"</text>
    </svg>
  </div>
}

// How far across the picture its top row begins, so that the postmark lands on a stamp.
fn first_column_percent(parcel: Parcel) -> F64 {
  spots = parcel.block.stamps.map(placed => placed.spot).sorted_by(spot => (spot.y, spot.x))
  bounds = Frame.around(spots, 0.0)
  100.0 * (top_left(spots[0]).x - bounds.corner.x) / bounds.size.x
}
