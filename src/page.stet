// A page of job records, with the version count that orders its changes across all nodes.
import crc
import ./job { Job }

pub const page_bytes = 4096
pub const slots_per_page = 100

// A page begins with a checksum of the rest, and then has its number and its version.
const header_bytes = 16

pub type PageNumber = Int where 0 <= it < 1 << 32
pub type Slot = Int where 0 <= it < slots_per_page
pub type Version = Int where it >= 0

// What a slot holds from now on. None empties it.
pub data Change { slot: Slot, job: Job? }

pub type Page {
  pub readonly number: PageNumber,
  pub readonly version: Version,
  pub readonly jobs: List<Job?>,
} where jobs.size == slots_per_page

pub fn Page.blank(number: PageNumber) -> Page {
  Page { number, version: 0, jobs: List.filled_by(slots_per_page, _ => none) }
}

pub fn Page.apply(edit self, change: Change) {
  claim @number == old @number and @version == old @version + 1
  claim every slot in 0..slots_per_page {
    @jobs[slot] == if slot == change.slot { change.job } else { (old @jobs)[slot] }
  }

  @jobs[change.slot] = change.job
  @version += 1
}

pub fn Page.job_count(self) -> Int { @jobs.count(job => job is not none) }

// Moves the version on without the changes in between. This is only for salvage.
pub fn Page.skip_to(edit self, version: Version) {
  require version >= @version

  @version = version
}

pub fn Page.encode(self) -> List<u8> {
  var block = List<u8>()
  block.put_le32(0)
  block.put_le32(u32(@number))
  block.put_le64(u64(@version))
  for slot in @jobs { job.encode(slot, edit block) }
  block.grow_to(page_bytes, 0)
  block.store_le32(0, crc.crc32c(0, block[4..]))
  block
}

// Returns none if the block is damaged, or holds some other page.
pub fn Page.decode(number: PageNumber, block: [u8]) -> Page? {
  claim if result is some(page) { page.number == number }

  if block.size != page_bytes or block.load_le32(0) != crc.crc32c(0, block[4..]) { return none }
  if Int(block.load_le32(4)) != number { return none }
  version = try Version.of(block.load_le64(8))

  var jobs = List<Job?>()
  for slot in 0..slots_per_page {
    at = header_bytes + slot * job.record_bytes
    jobs.push(job.decode(block[at..at + job.record_bytes]) catch _ { return none })
  }

  Page { number, version, jobs }
}
