"""Finds things in a picture's markup."""
import re

SVG = "{http://www.w3.org/2000/svg}"


def numbers(text):
    return tuple(float(number) for number in re.findall(r"-?[\d.]+", text))


def find_all(element, class_name):
    return [each for each in element.iter() if class_name in each.get("class", "").split()]


def find(element, class_name):
    (found,) = find_all(element, class_name)
    return found


def sizes(element, names):
    return tuple(float(element.get(name, 0)) for name in names.split())
