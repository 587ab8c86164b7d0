// A simulated disk, whose power can be made to fail partway through a save.
import ./node { PowerCut, Storage }

pub type Percent = Int where 0 <= it <= 100

pub type SimulatedDisk { pub readonly contents: List<u8> = [], next_cut: Percent? = none }

pub fn SimulatedDisk.new() -> SimulatedDisk { SimulatedDisk {} }

// The power will fail once this much of the next save has been written.
pub fn SimulatedDisk.cut_next_save(edit self, written: Percent) { @next_cut = written }

pub fn SimulatedDisk.will_cut_save(self) -> Bool { @next_cut is not none }

pub fn SimulatedDisk.cancel_cut(edit self) { @next_cut = none }

pub SimulatedDisk is Storage {
  fn load(self) -> List<u8> { @contents }

  fn append(edit self, records: [u8]) {
    if @next_cut.take() is some(written) {
      @contents.extend(records[..records.size * written / 100])
      fail PowerCut {}
    }

    @contents.extend(records)
  }

  fn truncate(edit self, size: Size) { @contents.truncate(size) }
}
