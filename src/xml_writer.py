"""The Python side of xml_writer.stet."""
from xml.etree import ElementTree


def build(element):
    built = ElementTree.Element(element.tag, dict(element.attributes))
    built.extend([build(child) for child in element.children])
    return built


def to_document(root):
    tree = build(root)
    ElementTree.indent(tree)
    return ElementTree.tostring(tree, encoding="utf-8", xml_declaration=True).decode() + "\n"
