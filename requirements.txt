# files: legacy/lab_order.py
