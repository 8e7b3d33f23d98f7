// A test that says `with files` gets an empty disk. The simulated machine has a disk of its own.
import system { FakeDisk }

with Fs, Disk, FileInfo, FileControl = FakeDisk.new()
