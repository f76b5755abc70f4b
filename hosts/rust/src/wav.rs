//! Reads the WAV files that recorders write: 16, 24 or 32 bit integers, or 32 bit floats.
use crate::Take;

const INTEGERS: u16 = 1;
const FLOATS: u16 = 3;
const EXTENSIBLE: u16 = 0xfffe;

/// Returns the file's first channel.
pub fn decode(file: &[u8]) -> Result<Take, &'static str> {
    if !file.starts_with(b"RIFF") || file.get(8..12) != Some(b"WAVE") {
        return Err("it isn't a WAV file");
    }
    let (format, data) = (chunk(file, b"fmt ")?, chunk(file, b"data")?);

    let mut encoding = u16::from_le_bytes(field(format, 0)?);
    if encoding == EXTENSIBLE {
        encoding = u16::from_le_bytes(field(format, 24)?);
    }
    let channels = usize::from(u16::from_le_bytes(field(format, 2)?));
    let rate = u32::from_le_bytes(field(format, 4)?);
    let bits = u16::from_le_bytes(field(format, 14)?);
    if channels == 0 {
        return Err("it has no channels");
    }

    // The library takes samples at any gain, so integers needn't be scaled.
    let first_sample: fn(&[u8]) -> f32 = match (encoding, bits) {
        (INTEGERS, 16) => |b| i16::from_le_bytes([b[0], b[1]]).into(),
        (INTEGERS, 24) => |b| (i32::from_le_bytes([0, b[0], b[1], b[2]]) >> 8) as f32,
        (INTEGERS, 32) => |b| i32::from_le_bytes([b[0], b[1], b[2], b[3]]) as f32,
        (FLOATS, 32) => |b| f32::from_le_bytes([b[0], b[1], b[2], b[3]]),
        _ => return Err("its samples aren't 16, 24 or 32 bit integers, or 32 bit floats"),
    };
    let samples = data.chunks_exact(channels * usize::from(bits / 8)).map(first_sample).collect();
    Ok(Take { samples, rate })
}

const CUT_SHORT: &str = "it's cut short";

fn chunk<'a>(file: &'a [u8], name: &[u8; 4]) -> Result<&'a [u8], &'static str> {
    let mut at = 12;
    loop {
        let size = u32::from_le_bytes(field(file, at + 4)?) as usize;
        if &field(file, at)? == name {
            return file[at + 8..].get(..size).ok_or(CUT_SHORT);
        }
        at += 8 + size + size % 2;
    }
}

fn field<const N: usize>(bytes: &[u8], at: usize) -> Result<[u8; N], &'static str> {
    bytes.get(at..).and_then(<[u8]>::first_chunk).copied().ok_or(CUT_SHORT)
}
