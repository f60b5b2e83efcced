// A label, as the rules see it.
import sql { Row }

// One use of a tracking number. Its origin isn't here, since a parcel may be handed in anywhere.
pub data Label { id: Int, registered_at: Moment, expires_at: Moment, quiet_period: Duration }
pub Label is Row

pub fn Label.covers(self, at: Moment) -> Bool { @registered_at <= at <= @expires_at }
