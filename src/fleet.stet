// The map of the data center.
import server/store
import ./names { Name }
import ./rejection { Rejection }

const max_services = 10_000

pub data Service { required: Size }

pub type Fleet { pub readonly services: store.Table<Name, Service> = store.Table() }

pub Fleet is store.Tables

pub fn Fleet.new() -> Fleet { Fleet {} }

// ## Services

pub fn Fleet.set_service(edit self, name: Name, required: Size) {
  if @services.size() >= max_services and not @services.has(name) { fail Rejection.over_quota }
  @services.put(name, Service { required })
}
