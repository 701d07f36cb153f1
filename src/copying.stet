// Writes the visited records in their old order, numbered from 1.
//
// No table of new ids would fit in memory, so the references go to the table instead. They're
// sorted by target, given their new ids in one pass over the directory, and sorted back into the
// order in which the copy needs them.
import io
import ./blocks { Reader }
import ./directory { Directory }
import ./object_file { Header, RecordHeader, id_size, no_record }
import ./plan { Demand }
import ./scratch { Spool }
import ./sorter { Sorter }

// Every root, and every reference in a visited record. Each has a slot, which is a number that
// gives its order in the copy: first the roots, and then the references by their offsets.
pub type Links { by_target: Sorter<16>, root_count: Size }

pub fn Links.new(take by_target: Sorter<16>, edit roots: Spool) -> Links {
  var slot: u64 = 0
  roots.each_word(id => {
    by_target.add(id, slot)
    slot += 1
  })

  Links { by_target, root_count: roots.size() }
}

fn reference_slot(root_count: Size, offset: Size) -> u64 { u64(root_count + offset / id_size) }

pub fn Links.add_reference(edit self, offset: Size, target: u64) {
  @by_target.add(target, reference_slot(@root_count, offset))
}

pub fn Links.traffic(self) -> scratch.Traffic { @by_target.traffic() }

// The new id for each slot, and the reading that the copy needs.
pub type Renumbering { by_slot: Sorter<16>, demand: Demand }

pub fn Renumbering.traffic(self) -> scratch.Traffic { @by_slot.traffic() }

pub fn Links.renumber(edit self, edit records: Directory, take by_slot: Sorter<16>) -> Renumbering {
  @by_target.sort()
  var pending = @by_target.next(), new_id: u64 = 0, demand = Demand()
  records.each_visited(record => {
    new_id += 1
    if record.body() is some(body) { demand.add(body) }
    while pending is some(link) and link.key <= record.header.id {
      by_slot.add(link.value, if link.key == record.header.id { new_id } else { no_record })
      pending = @by_target.next()
    }
  })

  while pending is some(link) {
    by_slot.add(link.value, no_record)
    pending = @by_target.next()
  }

  by_slot.sort()
  Renumbering { by_slot, demand }
}

fn Renumbering.new_id(edit self, slot: u64) -> u64 {
  item = @by_slot.next() else panic("every link was renumbered")
  if item.key != slot { panic("the links are copied in the order of their slots") }
  item.value
}

// A root or a reference whose target isn't in the object file.
pub type Missing = root(target: u64) | reference(target: u64, source: u64, new_source: u64)

pub fn Renumbering.write_copy<E>(
  edit self,
  edit reader: Reader,
  edit records: Directory,
  edit roots: Spool,
  seek_cost: u32,
  write: fn([u8]) fails E | io.Error,
  on_missing: fn(Missing) fails E | io.Error,
) {
  root_count = roots.size()
  write(Header { root_count, record_count: records.visited_count }.encode())

  var root_slot: u64 = 0
  roots.each_word(target => {
    new_target = @new_id(root_slot)
    if new_target == no_record { on_missing(:root(target)) }
    write(new_target.le_bytes())
    root_slot += 1
  })

  chosen = @demand.estimate(seek_cost).cheaper()
  chosen.begin(edit reader, @demand)
  var new_id: u64 = 0
  records.each_visited(record => {
    new_id += 1
    write(RecordHeader { ..record.header, id: new_id }.encode())
    body = record.body() else return
    chosen.approach(edit reader, body)
    for offset in body.start..record.payload_offset() by id_size {
      target = reader.word(offset)
      new_target = @new_id(reference_slot(root_count, offset))
      if new_target == no_record { on_missing(:reference(target, record.header.id, new_id)) }
      write(new_target.le_bytes())
    }

    reader.each_piece(record.payload_offset(), body.end, write)
  })
}
