"""Reads folders back, so that a script can compare them."""
from pathlib import Path


def contents(folder):
    """All that's below a folder, with each file's bytes and each link's target."""
    return {
        str(path.relative_to(folder)): path.readlink() if path.is_symlink() else path.is_dir() or path.read_bytes()
        for path in Path(folder).rglob("*")
    }
