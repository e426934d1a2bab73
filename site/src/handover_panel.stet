// The steward ticks off each item as its winner or its owner comes for it.
import ../../src/handovers { Parcel }
import ./addresses { Addresses, NameAndAddress }

pub view HandoverPanel(parcels: [Parcel], addresses: Addresses) {
  if parcels.is_empty() { <p class="empty">"Nothing is waiting to be collected."</p> }
  <ul class="list ledger">
    for parcel in parcels.sorted_by(it => (it.keeper[..], it.keeper_id[..])) {
      <ParcelRow parcel={parcel} address={addresses.get(parcel.keeper_id)}/>
    }
  </ul>
}

view ParcelRow(parcel: Parcel, address: Text?) {
  // The box shows what's being saved until the server replies.
  live is_collected =
    Server.handovers.set_collected.pending_for(parcel.number)?.is_collected else parcel.is_collected

  <li>
    <div>
      <b><NameAndAddress name={parcel.keeper} address={address}/></b>
      <small>
        "{if parcel.is_prize { "Won" } else { "Owns" }} No. {parcel.number}, {parcel.title}"
      </small>
    </div>
    <label>
      <input
        type="checkbox"
        aria-label="Collected: {parcel.title}"
        checked={@is_collected}
        on.change={Server.handovers.set_collected(parcel.number, checked)}
      />
      "Collected"
    </label>
  </li>
}
