// A parcel's journey. It's in the album from the start, so the rest is only for show.
import widgets/toasts
import ../rules/post { Address, Parcel }
import ./play
import ./tearing

pub var in_flight: Parcel? = none
pub var delivered: Parcel? = none

pub fn send(to: Address) {
  parcel = play.mail(tearing.current.piece, to) else return
  if to == :home {
    toasts.show("Sent home. You'll find it at the back of the album.")
  }

  deliver(parcel)
}

action deliver(parcel: Parcel) {
  restart if running

  @in_flight = parcel
  await sleep(900ms)
  @in_flight = none
  if parcel.to != :home { @delivered = parcel }
}

pub fn dismiss() {
  deliver.stop()
  @in_flight = none
  @delivered = none
}
