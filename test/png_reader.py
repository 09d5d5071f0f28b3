"""Reads the program's PNG files back, with Python's zlib."""
import struct
import zlib


def read_png(path):
    """Returns the width, the height, and the filtered rows of each frame."""
    with open(path, "rb") as file:
        data = file.read()
    assert data[:8] == b"\x89PNG\r\n\x1a\n"
    at, frames = 8, []
    while at < len(data):
        size, kind = struct.unpack_from(">I4s", data, at)
        body = data[at + 8 : at + 8 + size]
        assert struct.unpack_from(">I", data, at + 8 + size)[0] == zlib.crc32(kind + body)
        if kind == b"IHDR":
            width, height = struct.unpack_from(">II", body)
        elif kind in (b"IDAT", b"fdAT"):
            frames.append(zlib.decompress(body if kind == b"IDAT" else body[4:]))
        at += 12 + size
    assert kind == b"IEND" and all(len(frame) == height * (1 + 3 * width) for frame in frames)
    return width, height, frames


def color_at(frame, width, x, y):
    start = y * (1 + 3 * width)
    assert frame[start] == 1
    return [sum(frame[start + 1 + k : start + 4 + 3 * x : 3]) % 256 for k in range(3)]
