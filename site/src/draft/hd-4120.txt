draft HD 4120 | Small electronic devices for the home

class sensor | Simple sensor | Detects warmth, motion or a leak
class light | Lamp or switch | Gives light, or turns a load on and off
class actuator | Lock or valve | Moves something that matters
class appliance | Appliance | Heats, cools, cleans or cooks
class hub | Hub | Commands other devices

feature battery | Replaceable battery | Power
feature recharge | Rechargeable battery | Power
feature mains | Mains power | Power
feature radio | Radio link | Connections
feature port | Wired data port | Connections
feature app | Phone app | Connections
feature cloud | Cloud service | Connections
feature updates | Software updates | Functions
feature accounts | User accounts | Functions
feature display | Display | Functions
feature camera | Camera | Functions
feature microphone | Microphone | Functions
feature outdoor | Outdoor use | Use
feature alarm | Life-safety alarm | Use
feature children | Made for children | Use

# 1 Scope
NOTE This draft is made up. It covers the safety, security and service life of small electronic devices for the home, and no real product should be designed from it.
NOTE “Shall” states an obligation, “should” a recommendation and “may” a permission. Notes and examples bind nobody, whatever words they use.

# 2 General
# 2.1 Conformity
2.1.1 The maker shall declare the product's class and each optional feature that it has.
2.1.2 The maker shall keep its evidence of conformity for ten years after the last unit is sold.
2.1.3 A change of design that could affect conformity shall be assessed before it goes into production.
2.1.4 One assessment may cover a family of products that differ only in colour or finish.
2.1.5 The maker may carry out the tests in its own laboratory.
  unless alarm
  unless children
2.1.6 An independent laboratory shall witness the tests.
  if alarm or children
# 2.2 Risk
2.2.1 The product shall be safe in normal use and in reasonably foreseeable misuse.
EXAMPLE Standing a thermometer on a radiator is foreseeable. Baking it in a pie is not.
2.2.2 The maker should assess the product's risks as set out in [C.1].
2.2.3 The maker shall carry out the full risk assessment of Annex [C].
  if actuator or appliance
# 2.3 Faults
2.3.1 No single fault shall cause fire, electric shock or injury.
2.3.2 After losing power, the product shall resume work without help from the user.
  unless appliance
2.3.3 The product should show when it has stopped working.
2.3.4 The product may restart itself to clear a fault.

# 3 Marking
# 3.1 Marks on the product
3.1.1 The product shall be marked with its maker, model and batch.
3.1.2 Marks shall stay legible after the rub test of [A.2].
3.1.3 Where the largest face is under 10 cm², marks may go on the packaging instead.
  if sensor or light
  unless mains
3.1.4 The rated voltage, frequency and power shall be marked beside the supply connection.
  if mains
3.1.5 Marks should be visible without taking the product off its mount.
3.1.6 Marks may be repeated on the display.
  if display
# 3.2 Instructions
3.2.1 Instructions for installation, use and disposal shall be supplied in the language of the country of sale.
3.2.2 Safety warnings shall be supplied on paper.
3.2.3 Other instructions may be supplied online.
  unless alarm
3.2.4 Instructions should be understood by a reader of twelve.
3.2.5 The instructions shall state the range of temperature and humidity in which the product works.
NOTE Some buyers insist that every product shall pass the weather tests of [A.4]. That is a matter for their contracts.
# 3.3 Packaging
3.3.1 The packaging shall name anything else that has to be bought for the product to work.
3.3.2 The packaging shall state which functions need a subscription.
  if cloud
3.3.3 The packaging shall say that the product can see or hear ([see 10]).
  if camera or microphone
3.3.4 Packaging should be made of a single recyclable material.

# 4 Hardware
# 4.1 Enclosure
4.1.1 Edges and corners that can be touched shall be smooth.
4.1.2 The product shall pass the drop test of [A.3.1].
  unless appliance
4.1.3 The enclosure shall pass the impact test of [A.3.2].
  if mains or actuator or appliance
4.1.4 Openings should be small enough to keep out insects.
4.1.5 The enclosure may be sealed for life.
  if sensor or light
  unless battery
  unless recharge
# 4.2 Mounting
4.2.1 A wall or ceiling mount shall hold four times the product's weight.
4.2.2 A product of less than 100 g may be mounted with adhesive alone.
  if sensor
  unless alarm
  unless outdoor
4.2.3 A free-standing product shall stay upright on a slope of 10°.
  if appliance or hub
# 4.3 Heat and fire
  if mains or appliance or light
4.3.1 A surface that can be touched shall stay below 60 °C, unless heating is its purpose.
4.3.2 Plastic that supports a conductor shall pass the hot-wire test of [A.5.1].
4.3.3 The product shall shut down before any part exceeds its rated temperature.
4.3.4 The product should stay safe when it is covered with a towel.
# 4.4 Materials
4.4.1 No material shall contain more than 0.1% of lead or mercury by weight.
4.4.2 Plastic parts of more than 25 g should be marked with their polymer.
4.4.3 Recycled plastic may be used for any part that passes the same tests.

# 5 Power
# 5.1 All batteries
  if battery or recharge
5.1.1 The product shall warn of a low battery before any function is lost.
5.1.2 A short circuit across the battery shall not cause fire or leakage.
5.1.3 Any stated battery life shall be measured as in [A.6].
5.1.4 Settings should survive a flat battery.
5.1.5 The product may report less often when its battery is low.
  unless alarm
# 5.2 Replaceable batteries
  if battery
5.2.1 The type and polarity of the battery shall be marked in its compartment.
5.2.2 A battery that is put in backwards shall cause no damage.
5.2.3 A compartment for a coin cell shall resist a child, as required by [13.3.1].
NOTE A swallowed coin cell can kill within hours, whoever the product was made for.
5.2.4 The product should take a size of battery that supermarkets sell.
# 5.3 Rechargeable batteries
  if recharge
5.3.1 Charging shall stop when the cell is full, or is outside its rated temperature.
5.3.2 The cell shall be protected against deep discharge.
5.3.3 While it charges, the product shall meet [4.3.1] and [4.3.3].
5.3.4 The enclosure shall leave room for the cell to swell by a tenth.
5.3.5 The cell shall pass the abuse test of [A.5.2].
5.3.6 The product should charge from a common connector.
5.3.7 The product may be sold without a charger.
# 5.4 Mains supply
  if mains
5.4.1 No live part shall be reachable without a tool.
5.4.2 Insulation shall pass the high-voltage test of [A.5.3].
5.4.3 A fuse or similar device shall limit the current in a fault.
5.4.4 A supply cord shall withstand a pull of 60 N.
5.4.5 The product shall pass the surge test of [A.5.4].
5.4.6 The pins of a plug shall fall below 34 V within a second of being pulled out.
5.4.7 The product should ride through a supply dip of 200 ms.
# 5.5 Standby
  if mains
  unless alarm
5.5.1 The product shall draw no more than 0.5 W on standby.
  unless radio
  unless hub
5.5.2 The product shall draw no more than 2 W while it waits on a network.
  if radio or hub
5.5.3 The product should go to standby after 20 idle minutes.
  unless hub

# 6 Connections
# 6.1 Radio
  if radio
# 6.1.1 Sharing the air
6.1.1.1 The instructions shall state each frequency band and the greatest power sent in it.
6.1.1.2 The radio shall listen before it transmits.
  unless sensor and battery
6.1.1.3 A radio that sends for less than 0.1% of the time may transmit without listening.
  if sensor
  if battery
6.1.1.4 After a failed transmission, the radio shall wait a random time before it tries again.
6.1.1.5 The radio should use the least power that keeps the link.
6.1.1.6 Any stated range should be measured as in [A.7].
# 6.1.2 Pairing
6.1.2.1 Pairing shall begin only after a physical action on the product.
6.1.2.2 Pairing shall establish keys that meet [7.2].
6.1.2.3 The product should leave pairing mode after five minutes.
6.1.2.4 Products that are sold as a set may be paired at the factory.
# 6.2 Wired ports
  if port
6.2.1 A port shall survive a short circuit between any two of its pins.
6.2.2 Data that arrives at a port shall be handled as required by [7.4].
6.2.3 A port shall give no access to keys or to personal data without authentication.
6.2.4 The protocol of each port should be published.
6.2.5 A data port may also supply power.
# 6.3 Phone apps
  if app
6.3.1 The app shall ask only for the permissions that it needs.
6.3.2 The app's traffic with the product shall be protected as in [7.3].
6.3.3 The app shall give the notice required by [9.1].
6.3.4 The app shall work with the phone's screen reader.
6.3.5 The app should support phones that are five years old.
6.3.6 The product's main function should work without the app.
# 6.4 Cloud services
  if cloud
6.4.1 Traffic with the service shall meet [7.3] and [7.4].
6.4.2 The service shall treat all that it learns of a home as personal data, under [9.1], [9.2] and [9.3].
NOTE Even a record of room temperature shows when a house is empty.
6.4.3 The maker shall give twelve months' notice before it closes the service.
6.4.4 The maker shall handle reports of weaknesses as in [7.6].
6.4.5 After an outage, products shall reconnect at random times.
6.4.6 The product's main function should work while the service is down.
6.4.7 The product may hold back readings and send them in batches.
  unless alarm

# 7 Security
  if hub or actuator
NOTE This section was written for hubs, locks and valves. Other products meet parts of it when another clause refers to them.
# 7.1 Passwords and access
7.1.1 No two units shall have the same default password.
7.1.2 After five wrong attempts, the product shall delay further ones.
7.1.3 Passwords shall be stored only as set out in [B.3].
7.1.4 The owner shall be able to withdraw another person's access at once.
7.1.5 Remote access should offer a second factor.
  if cloud
# 7.2 Keys
7.2.1 Each unit shall have its own keys, generated as in [B.1].
7.2.2 Keys shall be kept in hardware that resists reading.
  unless sensor
  unless light
7.2.3 Keys may be kept in ordinary memory whose read-out is locked.
  if sensor or light
7.2.4 The user shall be able to erase all keys by the reset of [7.5].
# 7.3 Traffic
7.3.1 Messages shall be encrypted and authenticated as in [B.2].
7.3.2 A message that is recorded and played again shall have no effect.
7.3.3 The keys that protect traffic shall meet [7.2].
7.3.4 The timing of messages should not reveal whether anyone is at home.
# 7.4 Untrusted input
7.4.1 Malformed input shall not crash the product or change its settings.
7.4.2 Debugging interfaces shall be disabled before sale.
7.4.3 Services that are not in use shall be switched off.
7.4.4 Each interface should pass the robustness test of [A.8].
# 7.5 Reset
7.5.1 The user shall be able to restore the factory state without a network.
7.5.2 A reset shall erase personal data as required by [9.3.1].
7.5.3 After a reset, the product shall make new keys that meet [7.2].
7.5.4 A reset should be hard to start by accident.
# 7.6 Reports of weaknesses
7.6.1 The maker shall publish an address for reports of security weaknesses.
7.6.2 A report shall be acknowledged within seven days.
7.6.3 A serious weakness shall be mended within 90 days, by an update that meets [8.2].
  if updates
7.6.4 A unit that has a serious weakness shall be replaced free of charge.
  unless updates
7.6.5 The maker may reward those who report weaknesses.
# 7.7 Tampering
7.7.1 The product shall check its software at each start, by a signature that meets [B.4].
7.7.2 Security events shall be recorded as in Annex [D].
7.7.3 The product should report that its enclosure has been opened.

# 8 Software
# 8.1 All software
8.1.1 The user shall be able to find out the version of the software.
8.1.2 The maker shall keep a list of the software components in each version.
8.1.3 A watchdog should restart software that has stopped responding.
8.1.4 The maker should handle reports of weaknesses as in [7.6].
  if radio or port or app
8.1.5 The maker may publish the source code.
# 8.2 Updates
  if updates
8.2.1 An update shall be installed only if its signature meets [B.4].
8.2.2 An update that is interrupted shall leave the product working.
8.2.3 The product shall refuse an older version that has a known weakness.
8.2.4 An update shall keep the user's settings.
8.2.5 Security updates shall be free throughout the support period of [14.2].
8.2.6 An update shall not remove a function without the owner's consent.
8.2.7 Security updates should be installed automatically.
8.2.8 The user may be allowed to postpone an update.
# 8.3 Accounts
  if accounts
8.3.1 Signing in shall meet [7.1].
8.3.2 Account details shall be treated as personal data, under [9.1] and [9.3].
8.3.3 The owner shall be able to see everyone who has access.
8.3.4 Closing an account shall take no more steps than opening one.
8.3.5 Each member of a household should be able to have a separate account.
8.3.6 A guest may be given access that expires.
# 8.4 Safety functions
  if appliance or actuator
8.4.1 Software that prevents a hazard shall be kept apart from other software.
8.4.2 Such software shall test its memory and its clock at least once a day.
8.4.3 No remote command shall override a safety function.
8.4.4 Such software should be reviewed by someone who did not write it.

# 9 Personal data
  if hub
# 9.1 Notice and consent
9.1.1 Before any personal data is collected, the user shall be told what, why and for how long.
9.1.2 Any use beyond the product's own function shall need separate consent.
9.1.3 Consent shall be as easy to withdraw as to give.
9.1.4 The notice should fit on one page.
# 9.2 Keeping data
9.2.1 Only the data that a function needs shall be collected.
9.2.2 Stored personal data shall be encrypted as in [B.2].
9.2.3 Data shall be erased under [9.3] when its stated time has passed.
9.2.4 Data should be processed in the home wherever that is possible.
9.2.5 Statistics that identify no household may be kept without limit.
# 9.3 Erasure and export
9.3.1 Erased data shall not be recoverable by the product's next owner.
9.3.2 The user shall be able to get a copy of their data in a common format.
9.3.3 A request for erasure shall reach every backup within 30 days.
  if cloud
9.3.4 The user shall be able to erase the data on the product by the reset of [7.5].
# 9.4 Other people's devices
9.4.1 One maker's device shall not be given another's data without the owner's consent.
9.4.2 The user should be able to see where each device sends its data.

# 10 Sight and sound
  if camera or microphone
# 10.1 All recording
10.1.1 A light that software cannot disable shall show when the product is recording.
10.1.2 Recordings shall be treated as personal data, under [9.1], [9.2] and [9.3].
10.1.3 Access to recordings shall be controlled as in [7.1].
10.1.4 Recording shall be off until the user first turns it on.
10.1.5 Each viewing of a recording should be logged as in Annex [D].
# 10.2 Cameras
  if camera
10.2.1 The camera shall have a shutter that can be seen to be closed.
  unless outdoor
10.2.2 The user shall be able to mask out a neighbour's property.
  if outdoor
10.2.3 Infrared lighting shall meet the eye-safety limit of [12.2.1].
10.2.4 Face recognition should be tested on people of every age and skin tone.
10.2.5 The camera may keep the five seconds before an event.
# 10.3 Microphones
  if microphone
10.3.1 A switch shall cut the power to the microphone.
10.3.2 No sound shall leave the product before a wake word or a press.
EXAMPLE A maker's own rule might read: “The buffer shall hold two seconds and shall be protected as in [7.7].”
10.3.3 The rate of false wakings should be published.
10.3.4 The product may listen for breaking glass or a smoke alarm without a wake word, if no sound is kept.

# 11 Ease of use
# 11.1 Controls and signals
11.1.1 No state shall be shown by colour alone.
11.1.2 No light shall flash more than three times a second.
11.1.3 Controls should be usable with one hand and a force of less than 5 N.
11.1.4 Controls should be distinguishable by touch.
11.1.5 The main function shall have a control on the product itself.
  unless sensor
  unless hub
11.1.6 Status lights may be dimmed at night.
# 11.2 Displays
  if display
11.2.1 Text shall have a contrast of at least 4.5 to 1.
11.2.2 The main reading shall be at least 5 mm high.
11.2.3 A glass cover shall pass the impact test of [A.3.2].
11.2.4 The display shall show no advertising without the owner's consent.
11.2.5 What is displayed should also be available as speech or as data.
11.2.6 The display may turn itself off when nobody is near.
# 11.3 Sounds
  if appliance or actuator
11.3.1 Every audible warning shall have a visible counterpart.
11.3.2 A warning shall include a tone below 1 kHz, which older ears can hear.
11.3.3 The user should be able to silence sounds that are not warnings.

# 12 Product classes
# 12.1 Sensors
  if sensor
12.1.1 The instructions shall state the range and accuracy of each measurement.
12.1.2 A reading that is out of range shall not be reported as a valid one.
12.1.3 Accuracy should be verified as in [A.9].
12.1.4 The instructions should say where not to put the sensor.
12.1.5 The user may be allowed to correct a reading by a fixed offset.
  unless alarm
# 12.2 Lamps and switches
  if light
12.2.1 No light source shall harm an eye that looks at it from 20 cm for 100 seconds.
12.2.2 A lamp shall show no visible flicker at any brightness.
12.2.3 A switch shall pass the endurance test of [A.10] at its rated load.
12.2.4 The greatest load shall be marked on a switch.
12.2.5 The user should be able to choose the state after a power cut.
12.2.6 A lamp may fade for up to a second when it is switched.
# 12.3 Locks and valves
  if actuator
12.3.1 The product shall be operable by hand when it has no power.
12.3.2 A lock shall always open from the inside without a key.
12.3.3 A moving part shall stop when it meets a force of 50 N.
12.3.4 The product shall report the position that it reached, and not the one that was asked for.
12.3.5 The mechanism shall pass the endurance test of [A.10].
12.3.6 A valve should exercise itself once a month.
12.3.7 A lock may lock itself after a delay that the user sets.
# 12.4 Appliances
  if appliance
12.4.1 A heater shall have a cut-out that does not depend on software.
12.4.2 After a power cut, the appliance shall not heat or move until it is told to.
12.4.3 Moving parts that can be reached shall meet [12.3.3].
12.4.4 A remote start shall be possible only after it has been enabled on the appliance.
  if app or cloud
12.4.5 A spill of half a litre shall not reach a live part.
12.4.6 The controls should have a child lock.
12.4.7 The appliance may delay its work until power is cheaper.
# 12.5 Hubs
  if hub
12.5.1 The hub shall list every device that is connected to it.
12.5.2 Schedules shall keep running without an internet connection.
12.5.3 One faulty device shall not cut off the others.
12.5.4 The hub shall pass on an alarm ahead of all other traffic.
12.5.5 The hub's settings should be transferable to its replacement.
12.5.6 The hub may isolate a device that misbehaves.

# 13 Special uses
# 13.1 Outdoors
  if outdoor
13.1.1 The product shall pass the weather tests of [A.4].
13.1.2 Screws and brackets shall resist corrosion.
13.1.3 Cable entries shall face downward or be sealed.
  if mains or port
13.1.4 A unit that is stolen from outside shall reveal no key to the home's network.
  if radio
13.1.5 Charging shall be suspended below 0 °C.
  if recharge
13.1.6 Lights should point below the horizon.
13.1.7 The enclosure may have a drain hole.
# 13.2 Life-safety alarms
  if alarm
13.2.1 The alarm shall reach 85 dB at three metres, and shall meet [11.3].
13.2.2 The alarm shall sound without any network, app or hub.
13.2.3 A button shall test the whole path from detector to sounder.
13.2.4 The alarm's software shall meet [8.4.1], [8.4.2] and [8.4.3].
13.2.5 The maker shall carry out the full risk assessment of Annex [C].
13.2.6 The detector's accuracy shall be verified as in [A.9].
13.2.7 A standby supply shall last for 72 hours, and shall meet [5.1.1] and [5.1.2].
  if mains
13.2.8 The date for replacing the alarm shall be visible once it is installed.
13.2.9 Alarms and faults should be recorded as in [D.1].
13.2.10 The user may be allowed to hush the alarm for up to ten minutes.
# 13.3 Children
  if children
# 13.3.1 Small parts
13.3.1.1 A cover over a small part shall need a tool, or two movements at once, to open.
13.3.1.2 No part that fits in a child's throat shall come loose in the pull test of [A.3.3].
13.3.1.3 The screws of a cover should stay attached to it.
# 13.3.2 Play
13.3.2.1 No cord shall be longer than 22 cm, apart from a supply cord.
13.3.2.2 No sound shall exceed 65 dB at the ear.
  unless alarm
13.3.2.3 Coatings shall be safe to suck.
13.3.2.4 The product shall pass all the mechanical tests of [A.3].
13.3.2.5 The maker shall assess the risks to a child as in [C.1].
13.3.2.6 The product should be washable.
# 13.3.3 Children's data
  if cloud or app or accounts or camera or microphone
13.3.3.1 Consent under [9.1] shall be given by a parent or guardian.
13.3.3.2 A child's data shall not be used for advertising.
13.3.3.3 No stranger shall be able to contact a child through the product.
13.3.3.4 A child should be told, in words that they understand, when they are being monitored.

# 14 Service life
# 14.1 Repair
  unless sensor and battery
NOTE Battery sensors are excepted because posting one for repair costs more than making it.
14.1.1 Parts that wear out shall be on sale for seven years after the last unit.
14.1.2 Repair instructions shall be available to independent repairers.
14.1.3 Software shall not reject a part because someone else made it.
14.1.4 The product should come apart with ordinary tools.
14.1.5 Parts may be supplied as assemblies.
# 14.2 Support period
  if updates or cloud or app
14.2.1 The date on which support ends shall be stated at the point of sale.
14.2.2 Until that date, the maker shall handle reports of weaknesses as in [7.6].
14.2.3 Support should last at least five years from the last sale.
14.2.4 The maker may hand support to another body.
# 14.3 Disposal
14.3.1 The instructions shall say how to hand the product in for recycling.
14.3.2 A recycler shall be able to remove the battery in under a minute.
  if battery or recharge
14.3.3 A worn-out cell shall be replaceable, with parts supplied as in [14.1.1].
  if recharge
14.3.4 The maker should take back old units free of charge.

# A Tests
  only by reference
# A.1 Conditions for tests
A.1.1 Each test shall be made on three units from normal production.
A.1.2 The room shall be between 15 °C and 30 °C, unless the test says otherwise.
A.1.3 The report should include photographs of each unit before and after.
A.1.4 The same units may be used for several tests.
# A.2 Rub test
A.2.1 Each mark shall be rubbed for 15 seconds with water and 15 with spirit, under the conditions of [A.1].
A.2.2 Moulded or engraved marks may be passed without rubbing.
# A.3 Mechanical tests
# A.3.1 Drop
A.3.1.1 The unit shall be dropped three times from one metre onto hardwood, under the conditions of [A.1].
A.3.1.2 Afterward, the unit shall work, and shall still meet [4.1.1].
# A.3.2 Impact
A.3.2.1 A steel ball of 500 g shall be dropped from 40 cm onto the weakest point, under the conditions of [A.1].
A.3.2.2 Afterward, no crack shall admit a probe of 1 mm.
# A.3.3 Pull
A.3.3.1 Each part that can be gripped shall be twisted, and then pulled with 90 N for ten seconds.
A.3.3.2 The pull shall follow the drop test of [A.3.1], on the same unit.
# A.4 Weather tests
A.4.1 The unit shall work after ten minutes of water jets from every side.
A.4.2 The unit shall work throughout 20 cycles from −25 °C to 55 °C.
A.4.3 After 1,000 hours of ultraviolet light, the unit shall pass [A.3.2] and [A.2].
A.4.4 After eight hours in blown dust, none shall have reached the electronics.
A.4.5 A product for the coast should withstand 96 hours of salt mist.
# A.5 Electrical and fire tests
# A.5.1 Hot wire
A.5.1.1 A wire at 750 °C shall be pressed on the part for 30 seconds, under the conditions of [A.1].
A.5.1.2 Any flame shall go out within 30 seconds.
# A.5.2 Cell abuse
A.5.2.1 A full cell shall be overcharged for seven hours without fire.
A.5.2.2 A full cell shall be crushed with 13 kN without fire.
A.5.2.3 The cell maker's own report may be used as evidence.
# A.5.3 High voltage
A.5.3.1 The unit shall first be kept for 48 hours at 93% humidity.
A.5.3.2 Insulation shall then withstand 3 kV for one minute.
# A.5.4 Surge
A.5.4.1 Five surges of 2 kV shall be applied in each polarity, under the conditions of [A.1].
A.5.4.2 The unit may restart during the test.
  unless alarm
# A.6 Battery life
A.6.1 Current shall be measured over 24 hours of typical use, at the factory settings.
A.6.2 The measurement shall include one hour with the other end of the link switched off.
  if radio
A.6.3 The estimate should allow for the battery's own leakage.
# A.7 Radio range
A.7.1 Range shall be measured through two brick walls, under the conditions of [A.1].
A.7.2 At the stated range, 99 of 100 messages shall arrive.
A.7.3 A range in open air may be stated as well.
# A.8 Robustness
A.8.1 Each interface shall be sent a million malformed messages.
A.8.2 Throughout the test, the unit shall meet [7.4.1].
# A.9 Accuracy
A.9.1 Readings shall be compared with a calibrated instrument at five points, under the conditions of [A.1].
A.9.2 The comparison shall be repeated after 1,000 hours of use.
# A.10 Endurance
A.10.1 The unit shall be operated 50,000 times, under the conditions of [A.1].
A.10.2 Afterward, no contact shall have welded and no part shall have jammed.
A.10.3 The unit may be rested to cool.

# B Ciphers and keys
  only by reference
# B.1 Making keys
B.1.1 Keys shall come from a hardware source of randomness.
B.1.2 A key shall not be derived from a serial number or a network address.
B.1.3 The first keys may be made at the factory, if no copy is kept.
# B.2 Encryption
B.2.1 Algorithms shall be published ones, with a strength of at least 128 bits.
B.2.2 A nonce shall never be used twice with one key, even after a loss of power.
B.2.3 Encryption keys shall be made as in [B.1].
B.2.4 It should be possible to replace an algorithm by an update.
  if updates
# B.3 Stored passwords
B.3.1 A password shall be salted, and hashed by a function that is deliberately slow.
B.3.2 Passwords that are known to have leaked should be refused.
# B.4 Signatures
B.4.1 A signature shall cover all of the software and its version number.
B.4.2 The signing algorithm shall meet [B.2.1].
B.4.3 The maker's signing key shall be kept off any network.
B.4.4 Signing should need two people.

# C Assessing risk
  only by reference
# C.1 Basic assessment
C.1.1 The assessment shall list each hazard, who is exposed to it and what reduces it.
C.1.2 Any risk that remains shall be stated in the warnings of [3.2.2].
C.1.3 The assessment may be a single page.
# C.2 Analysis of failures
C.2.1 The effect of each component's failure shall be analysed.
C.2.2 The analysis shall cover commands that are lost, late or repeated.
  if radio or port or app or cloud
C.2.3 The analysis should be led by someone outside the design team.
# C.3 After sale
C.3.1 The maker shall investigate every report of injury or fire.
C.3.2 After each such report, the whole of Annex [C] shall be applied again.
C.3.3 The maker shall keep a plan for recalling the product.

# D Event records
  only by reference
# D.1 What is recorded
D.1.1 Each record shall give the time and the kind of event.
D.1.2 At least the last 200 records shall survive a loss of power.
D.1.3 Repeated events may be recorded once, with a count.
# D.2 Protecting records
D.2.1 Records shall be readable only by those who have access under [7.1].
D.2.2 Records shall contain no passwords or keys.
D.2.3 A gap in the records should be detectable.

# E Worked examples
NOTE This annex is informative.
EXAMPLE A leak sensor has a coin cell and no radio. Its maker concludes that the battery door shall meet [13.3.1], although the sensor is no toy.
EXAMPLE A housing association writes in its tender that all devices shall meet the whole of [7] and Annex [D]. That binds its supplier by contract, and adds nothing to this draft.
