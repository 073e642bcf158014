"""Checks and spare bytes that several scripts lay out, in the form that `jobs.run` takes."""


def whole_rom(rom_size, *kinds):
    return [(kind, 0, rom_size) for kind in kinds]


def banks(rom_size, count, kind, outer_kinds, spare_size, spare_offset=4):
    """Each bank has a check and spare bytes of its own, and the outer checks read them all."""
    size = rom_size // count
    starts = range(0, rom_size, size)
    checks = [(kind, start, start + size) for start in starts] + whole_rom(rom_size, *outer_kinds)
    spares = [(start + spare_offset, spare_size, 0xFF) for start in starts]
    return lambda _rng: (checks, spares)
