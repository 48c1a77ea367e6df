// Calls the old Python module, legacy/lab_order.py. old_module.py answers the port.
import ./lab { Quantity }

pub data BadQuantity { reason: Text }

pub port OldModule {
  convert(text: Str) readonly -> Quantity fails BadQuantity
}
