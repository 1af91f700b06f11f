"""Registers for the scripts to open, as the page saves them."""


class Store:
    def __init__(self, name):
        self.saved = {"name": name, "items": [], "cords": [], "checkout": [], "other_services": [], "lanes": []}

    def add(self, name, kind, *feeds):
        """Each cord goes in the first free outlet of its feed."""
        item, cords = len(self.saved["items"]), self.saved["cords"]
        self.saved["items"].append({"id": item, "item": {"name": name, "kind": kind}})
        for cord, feed in zip("ab", feeds):
            number = 1 + sum(other["outlet"]["item"] == feed for other in cords)
            cords.append({"plug": {"item": item, "cord": cord}, "outlet": {"item": feed, "number": number}})
        return item

    def battery(self, name, feed, watt_hours, health=100, rated_watts=600, outlets=4):
        figures = {"watt_hours": watt_hours, "health": health, "rated_watts": rated_watts}
        return self.add(name, {"battery": {**figures, "outlets": outlets, "surge_outlets": 0}}, feed)

    def device(self, name, watts, *feeds):
        return self.add(name, {"device": {"watts": watts, "has_two_cords": len(feeds) == 2}}, *feeds)


def large_store(number, lanes=30):
    """Four of its lanes are needed. Their batteries all differ, and none lasts 30 minutes."""
    store = Store(f"Store {number}")
    wall = store.add("Office wall", {"wall": 2})
    one, other = (store.battery(f"Rack UPS {letter}", wall, 400, rated_watts=900, outlets=6) for letter in "AB")
    store.saved["checkout"] = [store.device("Server", 240, one, other), store.device("Switch", 45, one)]
    store.device("Router", 18, other)
    for lane in range(1, lanes + 1):
        socket = store.add(f"Wall {lane}", {"wall": 2})
        battery = store.battery(f"UPS {lane}", socket, 70, health=40 + (number + lane) % 51, outlets=6)
        devices = {"Till": 85, "Printer": 15, "Scanner": 10, "Terminal": 12, "Scale": 14}
        needs = [store.device(f"{name} {lane}", watts, battery) for name, watts in devices.items()]
        store.saved["lanes"].append({"name": f"Lane {lane}", "needs": needs})
    return {**store.saved, "lanes_needed": 4}


def small_store():
    """Its till is in the wall, and has two batteries to go to."""
    store = Store("Corner Shop")
    wall = store.add("Wall", {"wall": 2})
    battery = store.battery("UPS", wall, 100)
    store.saved["checkout"] = [store.device("Till", 100, wall)]
    for service, name, watts in ("Fridge alarms", "Monitor", 10), ("Security cameras", "Recorder", 20):
        store.saved["other_services"].append({"name": service, "needs": [store.device(name, watts, battery)]})
    store.battery("Rack UPS", store.add("Office wall", {"wall": 2}), 300)
    return store.saved


def register(stores):
    return {"target_minutes": 30, "stores": list(enumerate(stores, 1))}
