// A subscription as it's saved, with checksums that tie it to the archive.
//
// A subscription only has the numbers of its positions. An archive that's restored from a backup
// gives those numbers to others, so the checksums are of the positions that they stood for.
import format { Flat }
import json { Json }
import ./catalog { Catalog }
import ./position { Name }
import ./subscription { Mismatch, Subscription }

// A file from before there were checksums has none, and is trusted.
pub type Sealed { subscription: Flat<Subscription>, position_checksums: Map<Name, u32>? }
pub Sealed is Json { is_saved = true }

pub fn Sealed.new(subscription: Subscription, catalog: Catalog) -> Sealed {
  Sealed {
    subscription: Flat(subscription),
    position_checksums: subscription.checksums_in(catalog),
  }
}

pub fn Sealed.open(self) -> Subscription { @subscription.value }

// The catalog must have been read after this was.
pub fn Sealed.open_with(self, catalog: Catalog) -> Subscription {
  subscription = @open()
  found = subscription.checksums_in(catalog)
  if @position_checksums is some(saved) and saved != found { fail Mismatch {} }
  subscription
}
