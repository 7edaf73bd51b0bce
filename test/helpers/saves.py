"""Builds an application as the page saves it today, and opens the page on it."""
import json

# Stet chooses the key that the application is saved under.
KEY = "Object.keys(localStorage).find(key => key.endsWith('application'))"


def chosen(**choices):
    return {question: {"choice": choice} for question, choice in choices.items()}


def named(**names):
    return {question: {"name": name} for question, name in names.items()}


def application(products, answers, farm=""):
    """`answers` pairs each subject with its answers, by question. A repeated answer is saved once."""
    entries = []
    for subject, given in answers:
        for question, answer in given.items():
            entry = [{"subject": subject, "question": question}, answer]
            if entry not in entries:
                entries.append(entry)
    next_id = max(product["id"] for product in products) + 1
    return {"farm": farm, "products": products, "answers": entries, "next_id": next_id}


def load(tab, saved):
    if not tab.run(KEY):
        # There's no key until the page has saved, so give the example an answer.
        tab.click("2. Trails")
        tab.click("A cider mill")
        tab.wait_for(KEY)
    tab.run(f"localStorage[{KEY}] = {json.dumps(json.dumps(saved))}")
    tab.load()
