// A file system that keeps each file's record beside its name, and a folder's small files together,
// so that a whole folder can be listed or searched in very few device requests.

pub module

import ./src/device

pub const block_size = device.block_size

pub trait Device = device.Device
pub type DeviceError = device.DeviceError
pub type SimulatedDisk = device.SimulatedDisk
pub type Traffic = device.Traffic
