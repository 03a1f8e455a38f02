// A subscription as it's saved, with checksums that show damage and tie it to the archive.
//
// A subscription only has the numbers of its positions. An archive that's restored from a backup
// gives those numbers to others, so it's saved with checksums of the positions that they stood for.
import crc
import format { Flat }
import json { Json }
import ./broken { Broken }
import ./catalog { Catalog }
import ./position { Name }
import ./subscription { Subscription, Terms }

// `checksum` is of all the rest. The terms also have their own, so that a recount can trust them
// when something else is damaged. A file from before there were checksums has none of the three.
pub type Sealed {
  subscription: Flat<Subscription>,
  position_checksums: Map<Name, u32>?,
  terms_checksum: u32?,
  checksum: u32?,
}

pub Sealed is Json { is_saved = true }

fn checksum_of<T: Json>(value: T) -> u32 { crc.crc32(0, json.encode(value)) }

pub fn Sealed.new(subscription: Subscription, catalog: Catalog) -> Sealed {
  rest = Sealed {
    subscription: Flat(subscription),
    position_checksums: subscription.checksums_in(catalog),
    terms_checksum: checksum_of(subscription.terms),
    checksum: none,
  }

  Sealed { ..rest, checksum: checksum_of(rest) }
}

fn Sealed.is_intact(self) -> Bool {
  if @checksum is none {
    return @position_checksums is none and @terms_checksum is none
  }

  @checksum == checksum_of(Sealed { ..self, checksum: none })
}

// This works for a broken subscription too, so long as its terms can be trusted.
pub fn Sealed.terms(self) -> Terms {
  terms = @subscription.value.terms
  if @terms_checksum == checksum_of(terms) { terms } else { @open().terms }
}

// The number of the subscription's last message, if the file can be trusted.
pub spec fn Sealed.sent(self) -> Size { @subscription.value.sent }

pub fn Sealed.open(self) -> Subscription {
  if not @is_intact() { fail Broken.altered }
  @subscription.value
}

// The catalog must have been read after this was.
pub fn Sealed.open_with(self, catalog: Catalog) -> Subscription {
  subscription = @open()
  found = subscription.checksums_in(catalog)
  if @position_checksums is some(saved) and saved != found { fail Broken.mismatch }
  subscription
}
