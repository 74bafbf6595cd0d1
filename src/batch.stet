// One batch, and how far it has got.
import server/store
import /share/label { LabelNumber }

pub type Batch { pub readonly size: LabelNumber }

pub Batch is store.Row

pub fn Batch.new(size: LabelNumber) -> Batch { Batch { size } }
