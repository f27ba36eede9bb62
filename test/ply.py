"""Writes and reads PLY files for the scripts in this folder."""
import struct

BINARY, TEXT = "binary_little_endian", "ascii"
CODES = {"uchar": "B", "ushort": "H", "float": "f", "double": "d"}

PLACED = ["float x", "float y", "float z"]
AIMED = PLACED + ["float nx", "float ny", "float nz"]
SKINNED = PLACED + ["float bone0", "float weight0"]


def codes(properties):
    return "".join(CODES[each.split()[0]] for each in properties)


def save(name, properties, vertices, faces, face_properties=(), encoding=BINARY):
    """A face is its corners, and then a value for each of `face_properties`."""
    header = ["ply", f"format {encoding} 1.0", f"element vertex {len(vertices)}"]
    header += [f"property {each}" for each in properties]
    header += [f"element face {len(faces)}", "property list uchar int vertex_indices"]
    header += [f"property {each}" for each in face_properties]

    def encoder(layout):
        if encoding == TEXT:
            return lambda *row: " ".join(map(str, row)).encode() + b"\n"
        return struct.Struct("<" + layout).pack

    vertex_row = encoder(codes(properties))
    face_rows = {count: encoder("B" + "i" * count + codes(face_properties)) for count in (3, 4)}
    with open(name, "wb") as file:
        file.write("\n".join(header + ["end_header\n"]).encode(errors="surrogateescape"))
        file.writelines(vertex_row(*vertex) for vertex in vertices)
        for face in faces:
            count = len(face) - len(face_properties)
            file.write(face_rows[count](count, *face))


def body(name):
    """The bytes after a file's header."""
    with open(name, "rb") as file:
        return file.read().split(b"end_header\n", 1)[1]
