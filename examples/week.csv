product,daily_quantity,cart_size,route
Top-load washer,420,8,Receiving > Press > Weld > Paint > Tub > Assembly > Wet test > Pack > Shipping
Front-load washer,250,6,Receiving > Press > Drum > Tub > Assembly > Wet test > Pack > Shipping
Electric dryer,380,10,Receiving > Press > Drum > Paint > Assembly > Heat test > Pack > Shipping
Gas dryer,95,10,Receiving > Press > Drum > Paint > Burner > Assembly > Heat test > Pack > Shipping
