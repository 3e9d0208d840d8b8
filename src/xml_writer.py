"""The Python side of xml_writer.stet."""
from xml.etree import ElementTree


def to_document(elements):
    ancestors = []
    for element in elements:
        built = ElementTree.Element(element.tag, dict(element.attributes))
        del ancestors[element.level:]
        if ancestors:
            ancestors[-1].append(built)
        ancestors.append(built)

    tree = ancestors[0]
    ElementTree.indent(tree)
    return ElementTree.tostring(tree, encoding="utf-8", xml_declaration=True).decode() + "\n"
