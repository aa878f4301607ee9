# Fleet maintenance work queue

A TCP server that releases reboot and repair orders to machines only while every service they host can spare them.
