// A mailed block, canceled with a postmark.
import ../rules/post { Parcel }
import ./sheet { Specimen }

pub view Canceled(parcel: Parcel, label: Str) {
  <div class="canceled">
    <Specimen stamps={parcel.block.stamps} label={label}/>
    <svg class="postmark" viewBox="-50 -50 190 100" aria-hidden="true">
      <circle r="47"/>
      <circle r="30"/>
      for line in 0..4 { <path d="M50 {line * 13 - 20}q11-8 22 0t22 0 22 0 22 0"/> }
      <text class="rim">
        <textPath href="#postmark-rim">"A COUNTRY OF STAMPS · POSTE ·"</textPath>
      </text>
      <text class="paid" y="8">"{parcel.block.postage()}¢"</text>
    </svg>
  </div>
}
