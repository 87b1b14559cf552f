import locale
import ../../src/time_zone

// Offers a coordinator their device's time zone, if the board has a different one.
pub view TimeZoneNotice(chosen: Text?) {
  var device_zone = locale.zone_name()
  live current = chosen else "UTC"

  if @device_zone is some(device) and device != @current {
    <div class="card row">
      <p>"The board's days begin at midnight in {@current}, but this device is in {device}."</p>
      <button class="end" on.click={await Server.time_zone.set(device)}>"Use {device}"</button>
    </div>
  }
}
